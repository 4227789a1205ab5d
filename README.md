# holdover

While a GNSS antenna is down for maintenance, its station's clock runs on its own oscillator and
drifts. `holdover` is a command for the timing engineers who plan such outages. From a list of
sites, it works out how long each clock stays within its allowed error, and mails the site's
contacts the latest safe time to restore the antenna. If that time changes, it revises or withdraws
what they were sent.

## Trying it

You need the Stet toolchain. Run these at the top of a fresh checkout. The first command proves,
tests and builds the program, which can take a few minutes.

    $ stet release -o out/holdover
    $ export PATH="$PWD/out:$PATH"
    $ holdover plan examples/sites.csv --horizon 1d
    Site   Outage start          Restore by            Seconds  Why
    Alder  2027-03-02T08:00:00Z  2027-03-02T13:39:02Z    20342  reaches the 1500 ns limit
    Birch  2027-03-02T09:00:00Z  REFUSED                     -  its offset of -120.5 ns is already over the 100 ns limit
    Cedar  2027-03-02T10:00:00Z  2027-03-03T10:00:00Z    86400  capped at the horizon

    2 planned, 1 refused, with a horizon of 86400 s

`plan` only prints, and sends no mail. The horizon is the longest outage that any site is given.
Here Alder's antenna has to be back by 13:39:02, Birch is refused an outage, and Cedar can have the
whole day. The command exits with 1, because a site is refused.

If you move the program, keep the files in out/ together.

## Listing your sites

The list is a CSV file like [examples/sites.csv](examples/sites.csv), with these columns:

| Column | What it holds |
|-|-|
| `site` | A name that no other row has |
| `contacts` | Email addresses, separated by semicolons or spaces |
| `outage_start` | A whole second with its zone, as in `2027-03-02T08:00:00Z` |
| `offset_ns` | The clock's signed error at the start |
| `rate_ppb` | Its signed frequency error. 1 ppb is 1e-9, or a nanosecond each second |
| `aging_ppb_per_day` | The signed change in that rate |
| `sensitivity_ppb_per_c` | The change in rate for each degree Celsius |
| `swing_c` | How far the temperature may move from where it starts, either way |
| `limit_ns` | The allowed time error |

Other columns, such as notes, are ignored. **Only a `contacts` cell may take several lines.** A line
break in any other cell or in a heading rejects the whole list, since it may be a stray quote that
has swallowed some sites. A note on one line may hold commas and doubled quotes if it's quoted, as
in `"cable, mast and 2"" mount"`.

Nanoseconds and degrees can have 3 decimal places, and ppb 9. With either sign, a number is too
large past about 9.2 million billion ns or degrees, or 9.2 billion ppb. The error after t seconds is

    |offset + rate·t + ½·(aging / 86400)·t²| + |sensitivity|·swing·t

Leap seconds aren't counted. **Across a leap second, the UTC time that's given is a second late,**
though the number of seconds is right.

## Sending the notices

A *round* is one spell of maintenance, from its first notices to their last revision. `send` begins
one:

    $ RELAY_PASSWORD=secret holdover send examples/sites.csv --horizon 1d --folder march \
        --relay smtp.example:587 --user ops --from timing@network.example

This won't mail anyone as it stands, since the relay and the addresses are made up. These values are
your own:

| In the example | What to put there |
|-|-|
| `examples/sites.csv` | Your list, with your contacts' addresses |
| `1d` | The longest outage that you'll allow, such as `90m` or `3d` |
| `march` | A folder for this round, which `send` creates |
| `smtp.example:587` | The host and port of your mail relay |
| `ops` and `secret` | The name and password with which you sign in to it |
| `timing@network.example` | The address that the notices come from |

The connection requires STARTTLS, unless you give `--tls implicit` or `--tls off`. Leave out
`--user` and the password if the relay needs no sign-in, and give `--ca FILE` if its certificate is
a private one.

`send` saves the plan as march/plan.txt, and mails each site that isn't refused. It prints the plan,
and then what became of each contact's notice:

    Site   Contact            Notice
    Alder  ann@alder.example  sent
    Alder  al@alder.example   sent
    Cedar  cy@cedar.example   sent

If it exits with 0 or 1, every notice is out. If it exits with 3, see
[When something goes wrong](#when-something-goes-wrong).

The folder records who has been mailed, so **use one folder for each round of maintenance.** Running
the command again, even with a corrected list, mails only those who have no notice yet. A list that
changes what was mailed needs `--revise`.

**Don't tidy, restore or sync a round's folder.** It's the only record of who holds what. If a file
is deleted or replaced by an older copy, contacts can be mailed twice, or never hear that their
times have changed. Two copies of a folder don't keep each other's runs out.

## Revising

Say that March's notices are out. Then Alder's swing rises from 4 to 8 C, Amy takes over from Al,
and Cedar's outage is called off. [examples/revised.csv](examples/revised.csv) is the list with
those edits. Give `plan` the round's folder to see who would be mailed. This changes nothing:

    $ holdover plan examples/revised.csv --horizon 1d --folder march
    Site   Outage start          Restore by            Seconds  Why
    Alder  2027-03-02T08:00:00Z  2027-03-02T11:45:39Z    13539  reaches the 1500 ns limit
    Birch  2027-03-02T09:00:00Z  REFUSED                     -  its offset of -120.5 ns is already over the 100 ns limit

    1 planned, 1 refused, with a horizon of 86400 s

    Site   Contact            Message     Notice
    Alder  ann@alder.example  revision    due
    Alder  amy@alder.example  first       due
    Alder  al@alder.example   withdrawal  due
    Cedar  cy@cedar.example   withdrawal  due

That exits as `plan` does. To mail those messages, send with the same folder and add `--revise`:

    $ RELAY_PASSWORD=secret holdover send examples/revised.csv --horizon 1d --folder march \
        --revise --relay smtp.example:587 --user ops --from timing@network.example

This saves the new plan, and prints the same tables with `sent` in place of `due`. Each contact
*holds* the last message that reached them about a site, and that decides what they get:

| Who | What they get |
|-|-|
| Ann, who holds other times | `Alder: REVISED: restore the GNSS antenna by 2027-03-02T11:45:39Z` |
| Amy, who holds nothing | `Alder: restore the GNSS antenna by 2027-03-02T11:45:39Z` |
| Al, who's no longer a contact | `Alder: WITHDRAWN: do not rely on your restoration time` |
| Cy, whose site is dropped | `Cedar: WITHDRAWN: do not rely on your restoration time` |

A revision says what it replaces, and a withdrawal names the old times and says why. The times of a
site that's now refused or renamed are withdrawn too. Nobody is mailed if their outage start and
restoration time still stand, even if the figures changed.

**A round begins with a plain `send`.** If the folder is missing, or has neither a saved plan nor a
record, `send --revise` names it and exits with 2. Nothing is sent or created.

If the run exits with 0 or 1, everyone is up to date.

## Mailing only some sites

Say instead that Alder's revision has to go now, but Cedar's crew should hear after the weekend. Add
`--only SITE` to `send`, with or without `--revise`, or to `plan --folder`:

    $ RELAY_PASSWORD=secret holdover send examples/revised.csv --horizon 1d --folder march \
        --revise --only Alder --relay smtp.example:587 --user ops --from timing@network.example
    Site   Outage start          Restore by            Seconds  Why
    Alder  2027-03-02T08:00:00Z  2027-03-02T11:45:39Z    13539  reaches the 1500 ns limit
    Birch  2027-03-02T09:00:00Z  REFUSED                     -  its offset of -120.5 ns is already over the 100 ns limit

    1 planned, 1 refused, with a horizon of 86400 s

    Site   Contact            Message     Notice
    Alder  ann@alder.example  revision    sent
    Alder  amy@alder.example  first       sent
    Alder  al@alder.example   withdrawal  sent
    holdover: these sites weren't named, and their contacts are still waiting:
      Cedar: cy@cedar.example

Give `--only` once for each site. Names are matched as the list's are, ignoring case. It can name a
listed site, or one that's no longer listed but was mailed from this folder, which gets its
withdrawal out early. Any other name is an error.

The named sites get just what they would without `--only`, and the table of notices has only their
rows. The whole list is still checked, so a change to what *any* site was mailed needs `--revise`.

The plan that's printed and saved has every site. So **`send` exits with 3 while a site that you
didn't name is due a message or has an unconfirmed one,** even if all went well for those that you
did. It says who's waiting on standard error. To finish, send again without `--only`.

## When something goes wrong

### A message is `NOT SENT`

The report gives the reason. Once that's mended, run the same command again. It mails only those who
went without.

A relay *stalls* on a site if it greets, and then doesn't answer in time before the message itself
is sent. That can take five minutes a site. The site is then given up for the run. **After three
such sites in a row, the run tries no more.** It reports the remaining messages as `NOT SENT`, and
the next run tries them as usual. If the same sites are always slow, move them to the end of the
list, so that the others go first.

### A message is `UNCONFIRMED`

If the relay never answers a message, or the program is killed while it sends one, that message is
reported as `UNCONFIRMED`, with an id. It isn't sent again, and its contacts get nothing more about
that site until you settle it. The id begins its Message-ID. Look in the relay's log or ask the
site, and then say whether it `arrived` or was `lost`, with that id in place of `ID`:

    $ holdover settle ID --as lost --folder march
    Alder: the notice for 2027-03-02T13:39:02Z was lost.
    Run plan with --folder to see what's still due.

The time is that message's restoration time. A revision is called a notice too, and a withdrawal is
`the withdrawal`. Then run your `send` again, with `--revise` if it had that.

### A withdrawal can't be mailed

If Al's mailbox is closed, say, every `send --revise` tries his withdrawal again and exits with 3.
Withdraw his times yourself, and then say so:

    $ holdover told Alder al@alder.example --folder march
    Alder: al@alder.example now holds the withdrawal.

This mails nothing. Al then holds a withdrawal for that site, just as if it had been mailed. Case is
ignored. If he holds no times for the site, or is unconfirmed there, `told` exits with 2 and changes
nothing.

### The folder is in use, missing or damaged

**No command waits for a folder.** If another run is using it, the command sends nothing, changes
nothing and exits at once with 3:

    holdover: march is in use by another run. Try again when it has finished

Several `plan --folder` runs may share a folder, and a run that's killed never leaves it in use.

`plan --folder`, `settle` and `told` exit with 2 if the folder is missing. A damaged record stops
any command that reads the folder, with 3.

A folder that was written before the program had `--revise` still works. But once this version has
changed a record in it, those older versions call it damaged.

## Exit codes

| Exit code | Meaning |
|-|-|
| 0 | Every site has a time, and after `send`, the relay has accepted every message |
| 1 | The same, except that some sites are refused |
| 2 | The list is wrong, can't be read or needs `--revise`, an option is wrong, or there's no round to revise. Nothing was sent |
| 3 | A message is unsent or unconfirmed, even one that `--only` left out, or the folder is in use, or it or the output couldn't be used |

## What's proved

A test tries some inputs, but a proof covers all of them, and the program can't be released unless
its proofs hold. The main one is about the time that a site is given. By the formula above, its
clock is within its limit at every whole second up to that time, and would be over it a second
later, unless the horizon came first. It's also proved that a notice gives the same time as the
plan, and that the plan is saved before any mail leaves. No proof can say whether your figures, or
the formula, describe the real oscillator.

The proofs are about one run, and take the folder's records and the relay's answers as given. So
what a contact *holds* is what the folder says, and **a site whose record was deleted counts as
never mailed.** The proofs cover the cells of a table and a mail's subject and text, but not how
those are laid out or encoded. They don't show that a run never crashes or gives up.

**The times**
- The plan has one entry for each site that was read. It refuses a site exactly when the offset is
  already over the limit. `plan` exits with 0 or 1 only after printing that plan.
- By the formula above, the error is within the limit at every whole second up to the restoration
  time. It's over the limit one second later, unless the time is capped at the horizon.
- Up to that time, no course of the temperature within the swing puts the modeled clock over its
  limit at a whole second.

**What the messages say**
- No message is sent until the folder has reported the plan saved.
- A notice or a revision gives the same outage start, restoration time and number of seconds as its
  site's row in that plan. Each time is written as the very second that was worked out.
- A withdrawal names the times that its contacts hold, and so does a revision that replaces times.

**Who gets what**
- A message only goes to those who are due it. So it goes to nobody who's unconfirmed, or who
  already holds what it says, and a refused or unlisted site only gets withdrawals.
- No run sends a message twice, or gives the relay the same contact twice for one message.
- Without `--revise`, `send` only mails first notices. It turns a list down as changed exactly when
  someone may hold times that the plan doesn't give their site, or a planned site's contact holds a
  withdrawal. It then saves no plan. With `--revise`, no list is turned down as changed.
- With `--only`, nobody is mailed about a site that isn't named. `send` turns a name down exactly
  when that site is neither listed nor has a contact on record. It then saves no plan.
- A site that stalls is given up, and counts once. No site is tried after three in a row. Telling a
  stall from other trouble, and going on after fewer, are only tested.

**The record**
- Before a message leaves, everyone whom it may reach is recorded as unconfirmed, along with what
  they held. They go back to what they held only if the relay refuses the message, or it's settled
  as lost. Nobody else's record changes.
- `settle` finds any unconfirmed message by its id, marks it as `--as` says, and changes nothing
  else. The site and the message that it finds are the ones with that id.
- `told` gives the contact whom you name a withdrawal for the site that you name, and changes
  nothing else. It turns them down exactly when they hold no times there or are unconfirmed. Nothing
  but `told`, `settle` and the sending of a message can change a record.

**The folder**
- No command waits for a folder's lock.
- `send` only mails if it took that lock before it read the list, or else found no round in the
  folder. With `--revise`, it has to have found one. Telling whether a folder has a round, and that
  the lock keeps other runs out until the mail has gone, are only tested.

**The report and the exit code**
- If `send` gets as far as its table of notices, that has a row for every contact of every planned
  site. With `--only`, that's true of the named sites, and no other site has a row.
- Nobody is reported as sent unless the relay accepted their message in this run, or they already
  held the plan's times.
- Nobody is `NOT SENT` who may have their message, from this run or an earlier one. If the relay
  takes all that it's given, nobody is `NOT SENT` at all.
- `send` exits with 0 or 1 only if every row is `sent` or `sent earlier`. By then, every contact of
  a planned site holds the plan's times, and anyone else who held times that no longer stand has
  been sent a withdrawal. That includes the sites that `--only` leaves out.
- After `plan` or `send`, the code is 1 rather than 0 exactly when a site is refused. With 2, the
  run sent no message.

**The password**
- The SMTP client is never allowed to sign in without TLS, and only hears that TLS is up after a
  successful handshake for the relay's name. Which certificates are trusted is only tested.
- The compiler checks that only src/password.stet can read the password, and that its two functions
  can't print, log or save anything.

That no site has two records is checked at the start of each command that reads them.

## What's only tested

These are checked by tests, and aren't proved:
- Reading the list, and which spellings count as the same site or the same address. That includes
  that no stray quote loses a site, and the reason that a number is rejected. A script checks 20,000
  sites against exact fractions.
- Laying out the tables and encoding the mail, with long and non-ASCII names, and the rest of their
  wording. That includes the order of the report, the reason that a withdrawal gives, and what
  `settle` and `told` print.
- That the folder gives back what was saved, also by older versions, and so that over several runs
  each contact gets exactly one copy of each message that they're due. Simulations try crashes,
  power cuts, disk and network faults, a relay that refuses a contact or a message's text, and
  several commands at once. They also check the report against what the relay delivered.
- That an older list never undoes a newer one's mail, wherever its run is held up. A script checks
  with real locks that other runs give up, and that a killed run frees the folder.
- That `send --revise` creates nothing where there's no round.
- That corrected lists, revisions, `--only`, relay faults, `settle` and `told` together give the
  report, mail and exit code of a plain model. That includes the list of those whom `--only` leaves
  waiting, and that a round can be finished after a mailbox is closed.
- That `--only` sends the named sites all that they'd get without it.
- That `plan --folder` shows what `send --revise` would do in a round, turns down the same names,
  and changes nothing.
- That stalls at any command give the report of a plain model, and one copy each after the next run.
  slow/stalled_relay.py waits out the real time limits, and is run by hand.
- The SMTP conversation, also with real TLS. That includes which replies count as accepting a
  contact or a message, and the reason that's given for each refusal.
- That the password isn't sent unencrypted, and isn't printed or saved even if the relay repeats it.
- That the examples of `plan` and `send` above print what's shown.
