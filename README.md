# holdover

Plans GNSS antenna maintenance. It works out how long each site's clock can run on its own
oscillator, and mails the site's contacts the latest safe time to restore the antenna.

Build it with `stet release -o out/holdover`. Keep the files in out/ together, and put that folder
on your PATH.

## Planning

    $ holdover plan examples/sites.csv --horizon 1d
    Site   Outage start          Restore by            Seconds  Why
    Alder  2027-03-02T08:00:00Z  2027-03-02T13:39:02Z    20342  reaches the 1500 ns limit
    Birch  2027-03-02T09:00:00Z  REFUSED                     -  its offset of -120.5 ns is already over the 100 ns limit
    Cedar  2027-03-02T10:00:00Z  2027-03-03T10:00:00Z    86400  capped at the horizon

    2 planned, 1 refused, with a horizon of 86400 s

The horizon is the longest outage that any site is given. The list is a CSV file with these columns:

| Column | What it holds |
|-|-|
| `site` | A name that no other row has |
| `contacts` | Email addresses, separated by semicolons or spaces |
| `outage_start` | A whole second with its zone, as in `2027-03-02T08:00:00Z` |
| `offset_ns` | The clock's signed error at the start |
| `rate_ppb` | Its signed frequency error. 1 ppb is 1e-9, or a nanosecond each second |
| `aging_ppb_per_day` | The signed change in that rate |
| `sensitivity_ppb_per_c` | The change in rate for each degree Celsius |
| `swing_c` | How far the temperature may move from where it starts, either way |
| `limit_ns` | The allowed time error |

Other columns, such as notes, are ignored. **Only a `contacts` cell may take several lines.** A line
break in any other cell or in a heading rejects the whole list, since it may be a stray quote that
has swallowed some sites. A note on one line may hold commas and doubled quotes if it's quoted, as
in `"cable, mast and 2"" mount"`.

Nanoseconds and degrees can have 3 decimal places, and ppb 9. The error after t seconds is

    |offset + rate·t + ½·(aging / 86400)·t²| + |sensitivity|·swing·t

Leap seconds aren't counted. **Across a leap second, the UTC time that's given is a second late,**
though the number of seconds is right.

## Sending

    RELAY_PASSWORD=secret holdover send examples/sites.csv --horizon 1d --folder march \
      --relay smtp.example:587 --user ops --from timing@network.example

This saves the plan as march/plan.txt, mails each site that isn't refused, and prints the plan and
what became of each contact's notice. It requires STARTTLS, unless you give `--tls implicit` or
`--tls off`. Leave out `--user` if the relay needs no sign-in, and give `--ca FILE` if its
certificate is a private one.

The folder records who has been mailed, so **use one folder for each round of maintenance.** Running
the command again, even with a corrected list, mails only those who have no notice yet.

A relay *stalls* on a site if it greets, and then doesn't answer in time before the message itself
is sent. That can take five minutes a site. **After three stalls in a row, the run tries no more
sites.** It reports the contacts who are still waiting as `NOT SENT`, and the next run tries them as
usual. If the same sites are always slow, move them to the end of the list, so that the others go
first.

If the relay never answers a message, or the program is killed while it sends one, that notice is
reported as `UNCONFIRMED`, with an id, and isn't sent again. The id begins its Message-ID. Look in
the relay's log or ask the site, and then say whether it `arrived` or was `lost`:

    holdover settle ID --as lost --folder march

| Exit code | Meaning |
|-|-|
| 0 | Every site has a time, and after `send`, the relay has accepted every notice |
| 1 | The same, except that some sites are refused |
| 2 | The list is wrong or can't be read, or an option is wrong, and nothing was sent |
| 3 | A notice is unsent or unconfirmed, or the folder or the output couldn't be used |

## What's proved
**The times**
- The plan has one entry for each site that was read. It refuses a site exactly when the offset is
  already over the limit. `plan` exits with 0 or 1 only after printing that plan.
- By the formula above, the error is within the limit at every whole second up to the restoration
  time. It's over the limit one second later, unless the time is capped at the horizon.
- Up to that time, no course of the temperature within the swing puts the modeled clock over its
  limit at a whole second.
- No notice is sent until the folder has reported the plan saved. Each is written from its site's
  entry in that plan, and none for a refused site.
- A site's row in the plan and its notice give the same outage start, restoration time and number of
  seconds, and each time reads back as the second that was worked out.
- `send` only saves a plan that keeps the times in every record of a notice that may have been sent.
  It doesn't turn down any other plan as changed.

**One notice each**
- A run sends a site at most one message. It goes only to that site's contacts, once each, and to
  none who is in the site's record.
- Everyone whom a message may reach is put in that record before it leaves. They come off it only if
  the relay refuses the message, or it's settled as lost.
- Settling finds the message if any record is waiting on it, marks it as `--as` says, and changes
  nothing else.
- If `send` gets as far as its report, that has a row for every contact of every planned site.
  Nobody is reported as sent unless the relay accepted their message in this run, or their record
  says sent. Nobody is reported as not sent if they're in that record, or if the relay may have
  taken their message in this run. If the relay takes all that it's given, nobody is left unsent.
- No site is tried after three stalls in a row. Telling a stall from other trouble, and going on
  after fewer, are only tested.
- `send` exits with 0 or 1 only if every one of those contacts is reported as sent. After `plan` or
  `send`, it's 1 rather than 0 exactly when a site is refused. With 2, the run sent no message.

**The password**
- The SMTP client is only told that TLS is up after a successful handshake for the relay's name, and
  is never allowed to sign in without it. The compiler checks that only src/password.stet can read
  the password, and that its two functions can't print, log or save anything.

The proofs are about one run, and take the folder's records and the relay's answers as given. They
stop at the cells of a table, and at a mail's subject and text. They don't show that a run never
crashes or gives up.

That no site has two records is checked at the start of each `send` and `settle`.

## What's only tested
- Reading the list, and which spellings count as the same site or the same address. That includes
  that no stray quote loses a site. A script checks 20,000 sites against exact fractions.
- Laying out the tables and encoding the mail, with long and non-ASCII names, and the rest of their
  wording.
- That the folder gives back what was saved, and so that each contact ends with exactly one copy
  over several runs. Simulations try crashes, power cuts, disk and network faults, a relay that
  refuses a contact or a message's text, and several commands at once. They also check the
  report against what the relay delivered.
- That corrected lists, relay faults and `settle` together give the report, mail and exit code of a
  plain model.
- That stalls at any command give the report of a plain model, and one copy each after the next run.
  slow/stalled_relay.py waits out the real time limits, and is run by hand.
- The SMTP conversation, also with real TLS. That includes which replies count as accepting a
  contact or a message, and the reason that's given for each refusal.
- That the password isn't sent unencrypted, and isn't printed or saved even if the relay repeats it.
