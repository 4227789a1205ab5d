# Reviews

## 2027-01-07, at d6c89e0

**No bug found.**

### What was tried, on the built program
- **Times.** 3,000 random clocks against exact fractions, second by second. The extremes of each
  number, date and horizon.
- **Lists.** Byte-order marks, each line ending, stray quotes, the same list twice, exponents, odd
  addresses and a pipe. Each was read rightly or rejected.
- **`--only`.** 27 odd names, such as `Dale, North`, `-5` and one of 3,000 bytes, and empty, unknown
  and misplaced values. 1,800 random runs of edits, `--only`, `--revise`, refusals and `settle`
  matched a separate model's mail, preview and exit code.
- **The relay.** Eleven kinds of reply or hang-up at each step, with and without pipelining, and
  answers that took 200 and 400 s. A wrong certificate, a stripped or injected STARTTLS, and a relay
  that repeats the password.
- **The folder.** Eight overlapping runs at once, and 80 runs stopped by signals, gave one copy
  each. A record cut at each byte stopped the run. Folders were also linked, moved and replaced.
- **Size.** With 20,000 sites, `plan` and `--only` took under a second, and mailing them all took a
  minute. One site with 5,000 contacts took under a second.

### For the owner to decide
Each of these was seen, and could hurt a user. They're in order of importance.

1. **A withdrawal to a closed mailbox can never be finished.** Al leaves, Amy takes over, and
   Alder's time changes. If the relay answers Al's withdrawal with `550 5.1.1`, every later `send
   --revise` on that folder exits with 3, even with `--only Cedar`, and every plain `send` exits
   with 2. The others get their mail with `--revise`, but there's no id to settle, so 3 no longer
   tells of new trouble. The same happens if the relay knows `Ann@` but not `ann@`, since
   withdrawals go to the address in lower case. Should there be a way to say that someone was told
   by other means?
2. **`send --only` exits with 3 when all went well,** if another site still waits. That's the
   ticket's own case of Alder now and Cedar later, and a script can't tell it from Alder's revision
   failing. It's the open question in NOTES.md.
3. **What `settle` prints doesn't allow for a changed list.** Alder's first notice is unconfirmed,
   and then `send --revise` saves an earlier time for it. `settle ID --as arrived` prints "Alder has
   its notice.", though Alder holds the old, unsafe time until the next `send --revise`. It says the
   same of a withdrawal. `--as lost` prints "Alder will be mailed by the next send.", even if Alder
   has been dropped and is due nothing, or if a plain `send` will exit with 2. The records are right
   in each case. Should it name the message, and say what's still due?
4. **A missing record is taken for a site that was never mailed.** Mail two sites, delete the files
   in sent/ but keep plan.txt, and put the second site over its limit. `send --revise` mails the
   first again, sends the second no withdrawal, and exits with 1. Likewise, if the folder is
   replaced by a copy during a `send`, a second `send` doesn't wait, and both mail the remaining
   sites. Should README.md warn against tidying, restoring or syncing the folder?
5. **A deadline that has passed is mailed with no warning.** With 2026 typed for 2027, the site is
   told to restore its antenna by a time last March, and the exit code is 0. NOTES.md says that this
   is meant. Is a warning wanted?
