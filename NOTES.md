# Notes

## Rules that must always hold
1. My clock is within its limit at every second up to the time that I'm given.
2. I get all the time there is: one second more is over the limit, or past the horizon.
3. A site that's already over its limit is refused in the plan, and gets no mail but the withdrawal
   of a time that it was given. No other site is refused.
4. Every other site gets its notice, or the run says that it didn't. Nobody is sent what they
   already hold, however often runs are repeated, killed or refused partway.
5. The time in my notice or revision is the time in the plan, and the plan is saved before any
   message is sent.
6. The relay's password is never printed, logged, saved or sent unencrypted.
7. Every site that I typed on a line of its own is in the plan, or the list is rejected.
8. A stall never causes a second copy, and every contact who went without a notice is reported.
9. When `send` exits with 0 or 1, nobody holds times that the saved plan doesn't give their site,
   and every listed contact of a planned site holds the plan's.
10. With `--only`, nobody is mailed about a site that I didn't name.
11. A list that was read earlier never undoes the mail of one that was read later.
12. `told` changes what one contact holds for one site, and nothing else. Nobody is taken as told
    unless I say so.

A contact *holds* the last message that reached them about a site, or a withdrawal if `told` has
said so since. *Times* are the outage start and the restoration time.

## Other rules
SPEC.md and README.md give the rest.

### The list
- One mistake rejects the whole list. Every column is required, no two can have the same name, and
  any line that isn't empty needs a cell for each. Empty lines and rows of empty cells are ignored.
- A line break is an LF or a CR. Its error names the line on which the row begins, and comes ahead
  of any mistake in the rows' values. A quote that's never closed is reported as that instead.
- A number is never rounded. It can have a negative exponent, as in `2e-3`, but no other. One that's
  too large is called that, whatever else is wrong with it.
- A site's name can have any text but control characters. Names are compared without regard to case,
  and one that only looks like another is another site. So a renamed site is two sites: `--revise`
  sends a first notice for the new name and a withdrawal for the old, and `--only` can name either.
- Addresses have to be ASCII, and are compared without regard to case. One that's listed twice for a
  site counts once. Someone who's a contact for two sites gets a notice for each.

### The times
- A forecast swing has no direction or timing, so the error assumes the worst: the whole swing, from
  the first second, in whichever direction hurts. The offset, rate and aging keep their signs, and
  may cancel each other.
- The error is judged at whole seconds, and one that's exactly at the limit is within it. What that
  can miss between two seconds is at most an eighth of the aging per second. A time is only called
  capped if the error would still be within the limit a second later.
- Times are shown in UTC. A start at 23:59:60 is read as the next second, and a time after the year
  9999 is an error. The plan doesn't depend on today's date, so an outage in the past is planned and
  mailed with no warning.

### Who gets which message
- The spec's "exactly one message" is for each contact of a site that has a restoration time, for as
  long as its times stay the same.
- With `--revise`, a listed contact of a planned site gets a revision if they hold a withdrawal, as
  they do for other times. A removed contact hears nothing until the site's times change.
- A site's contacts share a message if they hold the same thing and are due the same thing. The To
  line of a revision or a withdrawal has only those who get it.
- A withdrawal goes to the address in lower case. If the site is refused or unlisted, that's the
  reason given, even to a contact who was also removed. An unlisted site is named as it was spelled
  when it was first mailed.
- Sites are tried in the list's order, each with its withdrawals, and then the unlisted ones by
  name. So stalls can hold up the withdrawals for dropped sites.

### A plain `send`
- It refuses a list if anyone may hold times that the list doesn't give their site, or if a listed
  contact of a planned site holds a withdrawal. Where only an unconfirmed message of any kind leaves
  someone with such times, it exits with 2 and asks for that to be settled.
- Its report only covers the contacts who are listed now. An unconfirmed message to one who has been
  removed isn't shown, but still holds the site's times until it's settled.
- With a new folder it starts afresh: it mails every site again, and withdraws nothing.

### `--only`
- It can name an unlisted site if anyone holds a message about it, even a withdrawal, or is
  unconfirmed. One whose messages were all refused or lost was never mailed. Of several unknown
  names, the first is reported.
- A contact of a site that isn't named is *waiting* if they're due a message, or if the report
  without `--only` would show them as unconfirmed. That makes `send` exit with 3, but not `plan`. A
  refused site gives 1 whether or not it's named.

### `told`
- It doesn't read the list, so it also takes a contact who's still listed, or whose times still
  stand. Messages and errors then speak of the withdrawal as if it had been mailed. Someone who
  already holds a withdrawal holds no times, so a second `told` exits with 2.

### The relay
- "Sent" means that the relay accepted the message. Bounces go to the `--from` address, whose domain
  has to be a valid host name, since the relay is greeted with it.
- A contact whom the relay refuses doesn't hold up the site's other contacts, and is tried again by
  the next run. With `--user`, a refusal is reported by its codes alone, such as `550 5.1.1`, since
  the relay's words could repeat the password.
- If the relay can't be reached, doesn't greet, refuses the sign-in or leaves a message unanswered,
  the run sends no more messages. Nothing is retried within a run.
- Stalls include silence at EHLO, STARTTLS or the sign-in, and a STARTTLS handshake that times out.
  The five minutes cover all of a site's contacts, and not each answer, so a relay that's slow but
  steady can stall on a site with many contacts.
- A site that stalls counts once, even if another of its messages had gone through. One that's tried
  and doesn't stall starts the count again, whether the relay accepts it, refuses it or hangs up.
  One that needs no message, or that `--only` leaves out, neither counts nor restarts it.

### The folder
- `send` takes its folder before it reads the list. So a folder that's in use, or that has no round
  for `--revise`, is reported ahead of a mistake in the list. A missing folder is only made once the
  list and the options have passed. If another run has begun a round there in the meantime, it
  counts as in use, even if that run has finished.
- An empty sent/ doesn't make a round, but a site's file does, even if its messages were all refused
  or lost. `plan --folder` takes a folder that `send` has never used as one in which nobody holds
  anything.
- A record whose contact isn't an address in lower case is damaged.
