// These tests follow a whole round of maintenance through the real commands, and compare what they
// report with what the relay delivered.
import server/scenarios { checkpoint, read_file, run_command, write_file }
import ../test_helpers/fake_relay { Ending, FakeMailroom, Mailroom, ReplyCode }
import ../test_helpers/samples { alder, birch, cedar, everyone, site_list, usual_sites }
import ../test_helpers/scenes {
  notice_of, rejection, revise, secure_send, send, unconfirmed_id, with_sites,
}
import ../test_helpers/usual_round {
  cedar_time, doubtful_id, has_one_copy_each, is_revised_once, letters_to, new_time, old_time,
  settle_all_truthfully, times_mailed, truthful_settling, write_changed_list,
}

with scenarios
with Mailroom = FakeMailroom {}

test "a message whose text is refused is reported, and sent by the next run" {
  with_sites(usual_sites, () => {
    Mailroom.receive.answer_next(:refuses)
    refused = run_command(send)
    expect refused.exit_code == 3
    expect everyone.map(contact => notice_of(contact, refused) else "")
      == ["NOT SENT: the relay said 554 spam", "NOT SENT: the relay said 554 spam", "sent"]

    expect run_command(send).exit_code == 1
    expect has_one_copy_each()
  })
}

test "a contact who is accepted with an unusual code isn't mailed again" {
  with_sites(usual_sites, () => {
    Mailroom.set_reply("ann@alder.test", "253 ok")
    _ = run_command(send)

    Mailroom.prepare(:accepts, "")
    expect run_command(send).exit_code == 1 and Mailroom.delivered.is_empty()
  })
}

test "an unknown contact isn't reported as merely delayed" {
  with_sites(usual_sites, () => {
    Mailroom.set_reply("ann@alder.test", "550 no such user")
    Mailroom.set_reply("al@alder.test", "450 try later")
    result = run_command(send)
    expect notice_of("ann@alder.test", result) == "NOT SENT: the relay said 550 no such user"
    expect notice_of("al@alder.test", result) == "NOT SENT: the relay said 450 try later"
  })
}

type RefusalCode = Int where 400 <= it <= 599

test "a refused contact is reported with the reply that it got" (
  to_ann: RefusalCode?,
  to_al: RefusalCode?,
  ending: Ending,
) {
  with_sites(usual_sites, () => {
    codes: [(Str, RefusalCode?)] = [("ann@alder.test", to_ann), ("al@alder.test", to_al)]
    for (contact, code) in codes { Mailroom.set_reply(contact, "{code else 250} for {contact}") }
    Mailroom.set_ending(ending)

    result = run_command(send)
    for (contact, code) in codes {
      refusal = code else continue
      expect notice_of(contact, result) == "NOT SENT: the relay said {refusal} for {contact}"
      if refusal == 421 { break }  // This ends the session, so the next contact gets no reply.
    }
  })
}

test "whatever the relay says of the contacts, each ends with one copy" (
  to_ann: ReplyCode,
  to_al: ReplyCode?,
) {
  with_sites(usual_sites, () => {
    Mailroom.set_reply("ann@alder.test", "{to_ann} for Ann")
    Mailroom.set_reply("al@alder.test", "{to_al else 250} for Al")
    first = run_command(send)
    for contact in everyone {
      expect (notice_of(contact, first) == "sent") == (letters_to(contact).size == 1)
    }

    for contact in everyone { Mailroom.set_reply(contact, "250 ok") }
    expect run_command(send).exit_code == 1
    expect has_one_copy_each()
  })
}

test "whatever fails or is refused, the report is true and each contact ends with one copy" {
  with_sites(usual_sites, () => {
    first = simulate(() => run_command(send))
    expect Mailroom.delivered.is_empty() or read_file("march/plan.txt") is not none
    for contact in everyone {
      notice = notice_of(contact, first) else ""
      if first.exit_code is 0 | 1 { expect notice == "sent" }
      if notice == "sent" { expect letters_to(contact).size == 1 }
      if notice.starts_with("NOT SENT") { expect letters_to(contact).is_empty() }
    }

    second = run_command(send)
    reported = everyone.map(contact => notice_of(contact, second) else panic("it's reported"))
    for id in Set.of(reported.filter_map(notice => unconfirmed_id(notice))) {
      expect run_command(truthful_settling(id)).exit_code == 0
    }

    expect run_command(send).exit_code == 1
    expect has_one_copy_each()
  })
}

test "whatever fails, each contact has one copy or is reported as unconfirmed" {
  with_sites(usual_sites, () => {
    command = secure_send()
    since = checkpoint()
    _ = simulate(() => run_command(command))
    if not since.outgoing_calls("MAIL").is_empty() {
      expect read_file("march/plan.txt") is not none
    }

    second = run_command(command)
    for contact in everyone {
      notice = notice_of(contact, second) else panic("it's reported")
      copies = since.outgoing_calls("MAIL {contact}").size
      expect copies == 1 or (copies == 0 and notice.starts_with("UNCONFIRMED"))
    }

    expect since.outgoing_calls("MAIL bo@birch.test").is_empty()
  })
}

test "a changed time that only an unconfirmed message holds up asks for it to be settled" {
  with_sites(usual_sites, () => {
    Mailroom.receive.answer_next(:loses_and_hangs_up)
    id = doubtful_id(run_command(send))
    write_file("sites.csv", site_list([alder.replace(",1000", ",900"), birch, cedar]))
    expect run_command(send) == rejection(
      "Alder may have been mailed an outage from 2027-03-02T08:00:00Z to "
        + "2027-03-02T08:20:00Z, which this plan doesn't show. First settle {id}"
    )

    expect run_command(truthful_settling(id)).exit_code == 0
    expect run_command(send).exit_code == 1 and has_one_copy_each()
  })
}

test "whatever fails while times are revised, everyone ends with just what they were due" {
  with_sites(usual_sites, () => {
    expect run_command(send).exit_code == 1
    write_changed_list()
    first = simulate(() => run_command(revise))
    if first.exit_code is 0 | 1 { expect is_revised_once() }
    if Mailroom.delivered.size > everyone.size {
      expect read_file("march/plan.txt") is some(plan) and plan.contains(new_time)
    }

    // A run that doesn't revise can't pass off unfinished work as done.
    if run_command(send).exit_code is 0 | 1 { expect is_revised_once() }

    _ = run_command(revise)
    settle_all_truthfully()
    expect run_command(revise).exit_code == 1 and is_revised_once()
  })
}

test "whatever fails, going back to the old list sends nobody what they hold" {
  with_sites(usual_sites, () => {
    expect run_command(send).exit_code == 1
    write_changed_list()
    _ = simulate(() => run_command(revise))

    write_file("sites.csv", site_list(usual_sites))
    if run_command(each(send, revise)).exit_code is not 0 | 1 {
      settle_all_truthfully()
      expect run_command(revise).exit_code == 1
    }

    expect times_mailed("ann@alder.test") is [_]
      or times_mailed("ann@alder.test") == [old_time, new_time, old_time]
    expect times_mailed("amy@alder.test") is [] | [some(_), none]
    for (contact, time) in [("al@alder.test", old_time), ("cy@cedar.test", cedar_time)] {
      expect times_mailed(contact) == [time] or times_mailed(contact) == [time, none, time]
    }
  })
}

test "a send that doesn't revise says whether to settle a withdrawal or to revise it" {
  with_sites(usual_sites, () => {
    expect run_command(send).exit_code == 1
    write_file("sites.csv", site_list([birch, cedar]))
    Mailroom.set_ending(:keeps_and_hangs_up)
    expect run_command(revise).exit_code == 3

    doubtful = run_command(send)
    expect doubtful.exit_code == 2
      and doubtful.stderr.starts_with(
        "holdover: Alder may still hold an outage from 2027-03-02T08:00:00Z to {old_time}, "
          + "which this plan doesn't show. First settle "
      )

    settle_all_truthfully()
    write_file("sites.csv", site_list(usual_sites))
    expect run_command(send) == rejection(
      "Alder was mailed a withdrawal, and this plan gives it a time. "
        + "To send that, use --revise"
    )
  })
}

test "whatever fails while one site is revised, nobody is mailed about another" {
  with_sites(usual_sites, () => {
    expect run_command(send).exit_code == 1
    write_changed_list()
    (named, other) = each(("Alder", "Cedar"), ("Cedar", "Alder"))
    expect simulate(() => run_command("{revise} --only {named}")).exit_code is not 0 | 1
    expect Mailroom.delivered[everyone.size..].all(letter => {
      letter.message.contains("Subject: {named}: ")
    })

    // This syncs the records, so that a power cut can't bring back a doubt after the settling.
    expect run_command("{revise} --only {named}").exit_code == 3
    settle_all_truthfully()
    expect run_command("{revise} --only {named}").exit_code == 3
    expect run_command("{revise} --only {other}").exit_code == 1 and is_revised_once()
  })
}
