// Kills, power cuts, and disk and network faults while mail is being sent. settle.tests and
// told.tests try them on their own commands.
import server/scenarios { checkpoint, read_file, run_command, write_file }
import ../test_helpers/fake_relay { FakeMailroom, Mailroom }
import ../test_helpers/samples { everyone, site_list, usual_sites }
import ../test_helpers/scenes { notice_of, revise, secure_send, send, unconfirmed_id, with_sites }
import ../test_helpers/usual_round {
  cedar_time, has_one_copy_each, is_revised_once, letters_to, new_time, old_time,
  settle_all_truthfully, times_mailed, truthful_settling, write_changed_list,
}

with scenarios
with Mailroom = FakeMailroom {}

test "whatever fails or is refused, the report is true and each contact ends with one copy" {
  with_sites(usual_sites, () => {
    first = simulate(() => run_command(send))
    expect Mailroom.delivered.is_empty() or read_file("march/plan.txt") is not none
    for contact in everyone {
      notice = notice_of(contact, first) else ""
      if first.exit_code is 0 | 1 { expect notice == "sent" }
      if notice == "sent" { expect letters_to(contact).size == 1 }
      if notice.starts_with("NOT SENT") { expect letters_to(contact).is_empty() }
    }

    second = run_command(send)
    reported = everyone.map(contact => notice_of(contact, second) else panic("it's reported"))
    for id in Set.of(reported.filter_map(notice => unconfirmed_id(notice))) {
      expect run_command(truthful_settling(id)).exit_code == 0
    }

    expect run_command(send).exit_code == 1
    expect has_one_copy_each()
  })
}

test "whatever fails, each contact has one copy or is reported as unconfirmed" {
  with_sites(usual_sites, () => {
    command = secure_send()
    since = checkpoint()
    _ = simulate(() => run_command(command))
    if not since.outgoing_calls("MAIL").is_empty() {
      expect read_file("march/plan.txt") is not none
    }

    second = run_command(command)
    for contact in everyone {
      notice = notice_of(contact, second) else panic("it's reported")
      copies = since.outgoing_calls("MAIL {contact}").size
      expect copies == 1 or (copies == 0 and notice.starts_with("UNCONFIRMED"))
    }

    expect since.outgoing_calls("MAIL bo@birch.test").is_empty()
  })
}

test "whatever fails while times are revised, everyone ends with just what they were due" {
  with_sites(usual_sites, () => {
    expect run_command(send).exit_code == 1
    write_changed_list()
    first = simulate(() => run_command(revise))
    if first.exit_code is 0 | 1 { expect is_revised_once() }
    if Mailroom.delivered.size > everyone.size {
      expect read_file("march/plan.txt") is some(plan) and plan.contains(new_time)
    }

    // A run that doesn't revise can't pass off unfinished work as done.
    if run_command(send).exit_code is 0 | 1 { expect is_revised_once() }

    _ = run_command(revise)
    settle_all_truthfully()
    expect run_command(revise).exit_code == 1 and is_revised_once()
  })
}

test "whatever fails, going back to the old list sends nobody what they hold" {
  with_sites(usual_sites, () => {
    expect run_command(send).exit_code == 1
    write_changed_list()
    _ = simulate(() => run_command(revise))

    write_file("sites.csv", site_list(usual_sites))
    if run_command(each(send, revise)).exit_code is not 0 | 1 {
      settle_all_truthfully()
      expect run_command(revise).exit_code == 1
    }

    expect times_mailed("ann@alder.test") is [_]
      or times_mailed("ann@alder.test") == [old_time, new_time, old_time]
    expect times_mailed("amy@alder.test") is [] | [some(_), none]
    for (contact, time) in [("al@alder.test", old_time), ("cy@cedar.test", cedar_time)] {
      expect times_mailed(contact) == [time] or times_mailed(contact) == [time, none, time]
    }
  })
}

test "whatever fails while one site is revised, nobody is mailed about another" {
  with_sites(usual_sites, () => {
    expect run_command(send).exit_code == 1
    write_changed_list()
    (named, other) = each(("Alder", "Cedar"), ("Cedar", "Alder"))
    expect simulate(() => run_command("{revise} --only {named}")).exit_code is not 0 | 1
    expect Mailroom.delivered[everyone.size..].all(letter => {
      letter.message.contains("Subject: {named}: ")
    })

    // This syncs the records, so that a power cut can't bring back a doubt after the settling.
    expect run_command("{revise} --only {named}").exit_code == 3
    settle_all_truthfully()
    expect run_command("{revise} --only {named}").exit_code == 3
    expect run_command("{revise} --only {other}").exit_code == 1 and is_revised_once()
  })
}
