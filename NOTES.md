# Notes

## Open questions about the spec
- **Is silence at EHLO, STARTTLS or the sign-in a stall?** It's taken to be one, since the relay has
  greeted, and so is a STARTTLS handshake that times out. So such a relay is tried for three sites.
  Calling it out of service would stop the run at the first, and save ten minutes.

## Rules that must always hold
1. My clock is within its limit at every second up to the time that I'm given.
2. I get all the time there is: one second more is over the limit, or past the horizon.
3. A site that's already over its limit is refused in the plan and gets no mail. No other site is
   refused.
4. Every other site gets its notice, or the run says that it didn't. Nobody gets it twice, however
   often the command is run.
5. The time in my notice is the time in the plan, and the plan is saved before any notice is sent.
6. The relay's password is never printed, logged, saved or sent unencrypted.
7. Every site that I typed on a line of its own is in the plan, or the list is rejected.
8. A stall never causes a second copy, and every contact who went without a notice is reported.

## Other rules
- A forecast swing has no direction or timing, so the error assumes the worst: the whole swing, from
  the first second, in whichever direction hurts. The offset, rate and aging keep their signs, and
  may cancel each other.
- The error is judged at whole seconds, and one that's exactly at the limit is within it. What that
  can miss between two seconds is at most an eighth of the aging per second.
- A message that the relay never answers is unconfirmed, and isn't sent again until a person says
  that it was lost.
- A refused site is listed in the plan, but gets no message. The spec's "exactly one message" is for
  the sites that have a restoration time.
- With `--user`, a refusal is reported by its codes alone, such as `550 5.1.1`, since the relay's
  words could repeat the password.
- Leap seconds aren't counted, and a start at 23:59:60 is read as the next second.
- One mistake in the list rejects all of it. Every column is required, and a number with too many
  decimal places isn't rounded.
- Extra columns, empty lines and rows of empty cells are ignored. But no two columns can have the
  same name, and any line that isn't empty needs a cell for each column.
- A line break is an LF or a CR. Its error names the line on which the row begins, and comes ahead
  of any mistake in the rows' values. A quote that's never closed is reported as that instead.
- Site names and addresses are compared without regard to case. An address that's listed twice for a
  site counts once. Someone who's a contact for two sites gets a notice for each.
- Addresses have to be ASCII. A site's name can have any text but control characters.
- A time is only called capped if the error would still be within the limit a second later.
- The plan doesn't depend on today's date, so an outage in the past is planned and mailed as usual.
- Times are shown in UTC. One after the year 9999 is an error.
- Once a site may have its notice, `send` refuses a list that drops or renames that site, or changes
  its outage start or restoration time. A new folder starts afresh, and mails every site again.
- A contact whom the relay refuses doesn't hold up the site's other contacts, and is tried again by
  the next run, as is a contact who's added to the list.
- If the relay can't be reached, doesn't greet, refuses the sign-in or leaves a message unanswered,
  the run tries no more sites. Nothing is retried within a run.
- A site that's tried and doesn't stall starts the count of stalls again, whether the relay accepts
  it, refuses it or hangs up. A site that needs no message neither counts nor restarts it.
- "Sent" means that the relay accepted the message. Bounces go to the `--from` address.
- The domain of `--from` has to be a valid host name, since the relay is greeted with it.
- The report only covers the contacts who are listed now. An unconfirmed message to one who has been
  removed isn't shown, but still holds the site's times until it's settled.
- A second run on the same folder waits for the first. A damaged record stops the run.
