// A relay that refuses a contact or a message.
import server/scenarios { run_command }
import ../test_helpers/fake_relay { Ending, FakeMailroom, Mailroom, ReplyCode }
import ../test_helpers/samples { everyone, usual_sites }
import ../test_helpers/scenes { notice_of, send, with_sites }
import ../test_helpers/usual_round { has_one_copy_each, letters_to }

with scenarios
with Mailroom = FakeMailroom {}

test "a message whose text is refused is reported, and sent by the next run" {
  with_sites(usual_sites, () => {
    Mailroom.receive.answer_next(:refuses)
    refused = run_command(send)
    expect refused.exit_code == 3
    expect everyone.map(contact => notice_of(contact, refused) else "")
      == ["NOT SENT: the relay said 554 spam", "NOT SENT: the relay said 554 spam", "sent"]

    expect run_command(send).exit_code == 1
    expect has_one_copy_each()
  })
}

test "a contact who is accepted with an unusual code isn't mailed again" {
  with_sites(usual_sites, () => {
    Mailroom.set_reply("ann@alder.test", "253 ok")
    _ = run_command(send)

    Mailroom.prepare(:accepts, "")
    expect run_command(send).exit_code == 1 and Mailroom.delivered.is_empty()
  })
}

test "an unknown contact isn't reported as merely delayed" {
  with_sites(usual_sites, () => {
    Mailroom.set_reply("ann@alder.test", "550 no such user")
    Mailroom.set_reply("al@alder.test", "450 try later")
    result = run_command(send)
    expect notice_of("ann@alder.test", result) == "NOT SENT: the relay said 550 no such user"
    expect notice_of("al@alder.test", result) == "NOT SENT: the relay said 450 try later"
  })
}

type RefusalCode = Int where 400 <= it <= 599

test "a refused contact is reported with the reply that it got" (
  to_ann: RefusalCode?,
  to_al: RefusalCode?,
  ending: Ending,
) {
  with_sites(usual_sites, () => {
    codes: [(Str, RefusalCode?)] = [("ann@alder.test", to_ann), ("al@alder.test", to_al)]
    for (contact, code) in codes { Mailroom.set_reply(contact, "{code else 250} for {contact}") }
    Mailroom.set_ending(ending)

    result = run_command(send)
    for (contact, code) in codes {
      refusal = code else continue
      expect notice_of(contact, result) == "NOT SENT: the relay said {refusal} for {contact}"
      if refusal == 421 { break }  // This ends the session, so the next contact gets no reply.
    }
  })
}

test "whatever the relay says of the contacts, each ends with one copy" (
  to_ann: ReplyCode,
  to_al: ReplyCode?,
) {
  with_sites(usual_sites, () => {
    Mailroom.set_reply("ann@alder.test", "{to_ann} for Ann")
    Mailroom.set_reply("al@alder.test", "{to_al else 250} for Al")
    first = run_command(send)
    for contact in everyone {
      expect (notice_of(contact, first) == "sent") == (letters_to(contact).size == 1)
    }

    for contact in everyone { Mailroom.set_reply(contact, "250 ok") }
    expect run_command(send).exit_code == 1
    expect has_one_copy_each()
  })
}
