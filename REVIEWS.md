# Reviews

## 2027-01-07, at d6c89e0

**No bug found.**

### What was tried, on the built program
- **Times.** 3,000 random clocks against exact fractions, second by second. The extremes of each
  number, date and horizon.
- **Lists.** Byte-order marks, each line ending, stray quotes, the same list twice, exponents, odd
  addresses and a pipe. Each was read rightly or rejected.
- **`--only`.** 27 odd names, such as `Dale, North`, `-5` and one of 3,000 bytes, and empty, unknown
  and misplaced values. 1,800 random runs of edits, `--only`, `--revise`, refusals and `settle`
  matched a separate model's mail, preview and exit code.
- **The relay.** Eleven kinds of reply or hang-up at each step, with and without pipelining, and
  answers that took 200 and 400 s. A wrong certificate, a stripped or injected STARTTLS, and a relay
  that repeats the password.
- **The folder.** Eight overlapping runs at once, and 80 runs stopped by signals, gave one copy
  each. A record cut at each byte stopped the run. Folders were also linked, moved and replaced.
- **Size.** With 20,000 sites, `plan` and `--only` took under a second, and mailing them all took a
  minute. One site with 5,000 contacts took under a second.

### For the owner to decide
Each of these was seen, and could hurt a user. They're in order of importance.

1. **A withdrawal to a closed mailbox can never be finished.** Al leaves, Amy takes over, and
   Alder's time changes. If the relay answers Al's withdrawal with `550 5.1.1`, every later `send
   --revise` on that folder exits with 3, even with `--only Cedar`, and every plain `send` exits
   with 2. The others get their mail with `--revise`, but there's no id to settle, so 3 no longer
   tells of new trouble. The same happens if the relay knows `Ann@` but not `ann@`, since
   withdrawals go to the address in lower case. Should there be a way to say that someone was told
   by other means?
2. **`send --only` exits with 3 when all went well,** if another site still waits. That's the
   ticket's own case of Alder now and Cedar later, and a script can't tell it from Alder's revision
   failing. It's the open question in NOTES.md.
3. **What `settle` prints doesn't allow for a changed list.** Alder's first notice is unconfirmed,
   and then `send --revise` saves an earlier time for it. `settle ID --as arrived` prints "Alder has
   its notice.", though Alder holds the old, unsafe time until the next `send --revise`. It says the
   same of a withdrawal. `--as lost` prints "Alder will be mailed by the next send.", even if Alder
   has been dropped and is due nothing, or if a plain `send` will exit with 2. The records are right
   in each case. Should it name the message, and say what's still due?
4. **A missing record is taken for a site that was never mailed.** Mail two sites, delete the files
   in sent/ but keep plan.txt, and put the second site over its limit. `send --revise` mails the
   first again, sends the second no withdrawal, and exits with 1. Likewise, if the folder is
   replaced by a copy during a `send`, a second `send` doesn't wait, and both mail the remaining
   sites. Should README.md warn against tidying, restoring or syncing the folder?
5. **A deadline that has passed is mailed with no warning.** With 2026 typed for 2027, the site is
   told to restore its antenna by a time last March, and the exit code is 0. NOTES.md says that this
   is meant. Is a warning wanted?

## 2027-01-07, second review, at 7c60f32

**One bug found.** This review looked where the first didn't, and its five points still stand.

### Bug: a waiting `send --revise` can undo a newer one, and leave a site with an unsafe time
**Input.** sites.csv has the heading and Alder's row from examples/sites.csv. The relay holds back
its answer to the first message, as a slow one may for minutes. Each step runs this in a terminal of
its own, a few seconds after the last:

    holdover send sites.csv --horizon 1d --folder march --revise \
      --relay 127.0.0.1:PORT --tls off --from timing@network.example

1. Run it with Alder's swing at 4 C, which gives 13:39:02. It waits for the relay.
2. Change the swing to 6, which gives 12:32:02, and run it again. It waits for the first run.
3. Change the swing to 8, which gives 11:45:39, and run it again. It waits too.
4. Let the relay answer, and accept all that follows.

**The right answer.** Alder's contacts end up holding 11:45:39, and plan.txt says so, or else a run
reports that they don't. That's the time by the list as it stands, and by the last command that was
given. NOTES.md says that a second run waits for the first, and README.md that after 0 or 1,
everyone is up to date.

**What it did.** The third run went ahead of the second. Alder was mailed 13:39:02, then `REVISED`
11:45:39, and last `REVISED` 12:32:02, which is 46 minutes too late. plan.txt ended with 12:32:02.
All three runs exited with 0, and the newest printed 11:45:39 and `sent`, so nothing warns the
engineer. A later `plan --folder` shows a revision as due.

If step 3 sets the offset to 2000 ns instead, the newest run prints `REFUSED` and sends a
withdrawal. The older one then mails 12:32:02 to a site that's already over its limit.

It depends on timing. It happened in 24 of 30 tries with steps 11 to 16 s apart, and in 21 of 30
with the release build and steps 1 to 4 s apart.

### What else was tried, on the built program
- **The mail itself.** 2,859 odd names, covering nearly all of Unicode, as notices, revisions and
  withdrawals. Each subject and text decoded to its name. 33 odd addresses as contacts, and the
  valid ones as `--from`, and outages from the year 0 to 9999 through a revision.
- **Cells and options.** About 80 spellings of numbers, times and horizons, such as `1,500`, `#N/A`,
  `+0530` and `1M`. Lists in UTF-16 and Windows-1252, and names that look like comments.
- **Other relays.** AUTH LOGIN, HELO alone, TLS 1.2, IPv6, odd passwords, long, early and Latin-1
  replies, and a limit of 100 contacts a message. slow/stalled_relay.py passed.
- **The folder.** One written by the build at fbec7e9, with a message in doubt, was revised and
  settled rightly. Records with fields missing, stray files, odd paths, saves that fail partway, 40
  file descriptors, and a full or closed output caused no second copy.
- **Size and release.** 10,000 sites were withdrawn in 11 s, and 5,000 revised by `--only` in 5 s.
  `stet release` passed, and its program sent over TLS through a link on the PATH.

### For the owner to decide
Each of these was seen, and could hurt a user. They're in order of importance.

1. **`send --revise` with a mistyped folder succeeds.** Mail Alder and Cedar from `march`, raise
   Alder's swing, drop Cedar, and revise with `--folder marhc`. Alder gets its new time as a first
   notice with no `REVISED`, Cedar gets no withdrawal, and the exit code is 0. NOTES.md says that a
   new folder starts afresh. Should `--revise` refuse a missing folder, as `plan --folder` does?
2. **After a small rename, a crew's last mail withdraws the times that still stand.** Change the
   space in `Dale Hill` to a no-break space, as pasting can. `--revise` sends a notice, and then
   `Dale Hill: WITHDRAWN` for the very same times, saying that the site is no longer listed. Both
   follow the rules, but the names look alike. Should a withdrawal say that another notice stands?
3. **A run that's waiting tells the user to end the one that's sending.** After 10 s it prints
   "waiting for the lock on march/: end the run that has it", and advice about WASI. Doing so while
   a message was out left that message unconfirmed. Should it just say that it will wait?
4. **A relay that's slow but steady can't mail a large site.** The five minutes cover all of a
   site's contacts together. With 65 contacts and 5 s for each answer, all were `NOT SENT: the peer
   timed out`, though the relay was accepting each. Should the limit be for each answer?
