# Notes

## Open questions about the spec
None.

## Rules that must always hold
1. My clock is within its limit at every second up to the time that I'm given.
2. I get all the time there is: one second more is over the limit, or past the horizon.
3. A site that's already over its limit is refused in the plan, and gets no mail but the withdrawal
   of a time that it was given. No other site is refused.
4. Every other site gets its notice, or the run says that it didn't. Nobody is sent what they
   already hold, however often runs are repeated, killed or refused partway.
5. The time in my notice or revision is the time in the plan, and the plan is saved before any
   message is sent.
6. The relay's password is never printed, logged, saved or sent unencrypted.
7. Every site that I typed on a line of its own is in the plan, or the list is rejected.
8. A stall never causes a second copy, and every contact who went without a notice is reported.
9. When `send` exits with 0 or 1, nobody holds times that the saved plan doesn't give their site,
   and every listed contact of a planned site holds the plan's.
10. With `--only`, nobody is mailed about a site that I didn't name.
11. A list that was read earlier never undoes the mail of one that was read later.
12. `told` changes what one contact holds for one site, and nothing else. Nobody is taken as told
    unless I say so.

A contact *holds* the last message that reached them about a site, or a withdrawal if `told` has
said so since. *Times* are the outage start and the restoration time.

## Other rules
- A forecast swing has no direction or timing, so the error assumes the worst: the whole swing, from
  the first second, in whichever direction hurts. The offset, rate and aging keep their signs, and
  may cancel each other.
- The error is judged at whole seconds, and one that's exactly at the limit is within it. What that
  can miss between two seconds is at most an eighth of the aging per second.
- A message that the relay never answers is unconfirmed, and isn't sent again until a person says
  that it was lost. Until it's settled, its contacts get nothing more about that site. After a
  message is refused or lost, they hold what they held before.
- A refused site is listed in the plan, but gets no notice. The spec's "exactly one message" is for
  each contact of a site that has a restoration time, for as long as its times stay the same.
- With `--user`, a refusal is reported by its codes alone, such as `550 5.1.1`, since the relay's
  words could repeat the password.
- Leap seconds aren't counted, and a start at 23:59:60 is read as the next second.
- One mistake in the list rejects all of it. Every column is required, and a number with too many
  decimal places isn't rounded.
- A number can have a negative exponent, as in `2e-3`, but no other. One that's too large is called
  that, whatever else is wrong with it.
- Extra columns, empty lines and rows of empty cells are ignored. But no two columns can have the
  same name, and any line that isn't empty needs a cell for each column.
- A line break is an LF or a CR. Its error names the line on which the row begins, and comes ahead
  of any mistake in the rows' values. A quote that's never closed is reported as that instead.
- Site names and addresses are compared without regard to case. An address that's listed twice for a
  site counts once. Someone who's a contact for two sites gets a notice for each.
- The owner has settled that a name which only looks like another is another site. So after such a
  rename, `--revise` sends a first notice for the new name, and a withdrawal for the old.
- Addresses have to be ASCII. A site's name can have any text but control characters.
- A time is only called capped if the error would still be within the limit a second later.
- The plan doesn't depend on today's date, so an outage in the past is planned and mailed as usual.
  The owner has settled that it gets no warning.
- Times are shown in UTC. One after the year 9999 is an error.
- With `--revise`, a listed contact of a planned site gets a first notice if they hold nothing, and
  a revision if they hold other times or a withdrawal. Anyone else who holds times that the plan
  doesn't give that site gets a withdrawal. Nobody else is mailed, even if the figures changed. So a
  removed contact hears nothing until the site's times change.
- A site's contacts share a message if they hold the same thing and are due the same thing. The To
  line of a revision or a withdrawal has only those who get it.
- A withdrawal goes to the address in lower case. If the site is refused or unlisted, that's the
  reason given, even to a contact who was also removed.
- An unlisted site is named as it was spelled when it was first mailed. A record whose contact isn't
  an address in lower case is damaged.
- Sites are tried in the list's order, each with its withdrawals, and then the unlisted ones by
  name. The owner has settled that the withdrawals for dropped sites go last, though stalls can hold
  them up. `--only` gets one out early.
- Without `--revise`, `send` refuses a list if anyone may hold times that it doesn't give their
  site, or if a listed contact of a planned site holds a withdrawal. A plain `send` with a new
  folder starts afresh: it mails every site again, and withdraws nothing.
- The owner has settled that this also holds for an unconfirmed revision or withdrawal. If its
  contact may still hold other times, a plain `send` exits with 2, and asks for it to be settled.
- `--only` doesn't narrow that check. Without `--revise`, a change to a site that isn't named still
  refuses the list.
- `--only` can name an unlisted site if anyone holds a message about it, even a withdrawal, or is
  unconfirmed. One whose messages were all refused or lost was never mailed. A renamed site's two
  names are two sites. Of several unknown names, the first is reported.
- With `--only`, a contact of another site *waits* if they're due a message, or if the report
  without `--only` would show them as unconfirmed. `send` then exits with 3, as the owner has
  settled, but `plan` doesn't. A refused site gives 1 whether or not it's named.
- `plan --folder` takes a folder that `send` has never used as one in which nobody holds anything,
  though `send --revise` refuses it.
- `told` doesn't read the list, so it also takes a contact who's still listed, or whose times still
  stand. Messages and errors then speak of the withdrawal as if it had been mailed. Someone who
  already holds a withdrawal holds no times, so a second `told` exits with 2.
- A contact whom the relay refuses doesn't hold up the site's other contacts, and is tried again by
  the next run, as is a contact who's added to the list.
- If the relay can't be reached, doesn't greet, refuses the sign-in or leaves a message unanswered,
  the run sends no more messages. Nothing is retried within a run.
- Silence at EHLO, STARTTLS or the sign-in is a stall, and so is a STARTTLS handshake that times
  out.
- The owner has settled that the five minutes cover all of a site's contacts, and not each answer.
  So a relay that's slow but steady can stall on a site with many contacts.
- A site that stalls is given up for the run, and counts once, even if another of its messages had
  gone through.
- A site that's tried and doesn't stall starts the count of stalls again, whether the relay accepts
  it, refuses it or hangs up. A site that needs no message, or that `--only` leaves out, neither
  counts nor restarts it.
- "Sent" means that the relay accepted the message. Bounces go to the `--from` address.
- The domain of `--from` has to be a valid host name, since the relay is greeted with it.
- Without `--revise`, the report only covers the contacts who are listed now. An unconfirmed message
  to one who has been removed isn't shown, but still holds the site's times until it's settled.
- `send` takes its folder before it reads the list, so a folder in use is reported ahead of a
  mistake in the list. A missing folder is only made once the list and the options have passed. If
  another run has begun a round there in the meantime, it counts as in use, even if that run has
  finished.
- With `--revise`, a folder that has no round is reported ahead of a mistake in the list. An empty
  sent/ isn't a record, but a site's file counts even if its messages were all refused or lost.
- A damaged record stops the run.
