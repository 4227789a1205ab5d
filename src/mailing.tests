import ./archive { ArchiveFailed }
import ./test_helpers/fake_ports { FakeArchive, FakeRelay, mail_sites }
import ./test_helpers/samples { alder, everyone, revised_alder }

with Archive = FakeArchive {}, Relay = FakeRelay {}

test "each planned site gets one message, and a refused site gets none" {
  expect mail_sites() == [:sent, :sent, :sent]
  expect mail_sites() == [:sent_earlier, :sent_earlier, :sent_earlier]
  expect Relay.delivered == everyone and Relay.transmit.calls.size == 2
}

test "the plan is saved before any notice is sent" {
  _ = mail_sites()
  expect Relay.transmit called
  expect before Relay.offer(_) { Archive.save_plan returned :saved }
  expect before Relay.transmit(_) { Archive.save_plan returned :saved }
  expect Archive.plan.contains("2027-03-02T08:20:00Z")
}

test "nothing is sent if the plan can't be saved" {
  Archive.save_plan.answer_next(each(:failed("full"), :timed_out))
  expect mail_sites() fails ArchiveFailed { .. }
  expect Relay.offer never called
}

test "nothing is sent unless its contacts are on record" {
  Archive.save_record.answer_next(each(:failed("full"), :timed_out))
  expect mail_sites() fails ArchiveFailed { .. }
  expect Relay.transmit never called
}

test "a later run mails only the contact who was refused" {
  Relay.unknown_user = "ann@alder.test"
  expect mail_sites() == [:not_sent("no such user"), :sent, :sent]

  Relay.unknown_user = ""
  expect mail_sites() == [:sent, :sent_earlier, :sent_earlier]
  expect Relay.delivered.sorted() == everyone.sorted()
}

test "a refused message doesn't hold up other sites, and is sent again later" {
  if each(true, false) {
    Relay.offer.answer_next(:refused("later", []))
  } else {
    Relay.transmit.answer_next(:refused("later"))
  }

  expect mail_sites() == [:not_sent("later"), :not_sent("later"), :sent]
  expect mail_sites() == [:sent, :sent, :sent_earlier]
}

test "a relay that's out of service is tried only once" {
  Relay.offer.answer_next(:unavailable("down"))
  expect mail_sites() == [:not_sent("down"), :not_sent("down"), :not_sent("down")]
  expect Relay.offer.calls.size == 1
}

test "a relay that stalls on one site's address is still tried for the next" {
  Relay.offer.answer_next(
    each(
      :cut_short(:stalled("timed out", [])),
      :stalled("timed out", []),
      :cut_short(:refused("timed out", [])),
    )
  )
  expect mail_sites() == [:not_sent("timed out"), :not_sent("timed out"), :sent]
}

test "a message with no answer ends the run, and is never sent again" {
  Relay.transmit.answer_next(each(:unanswered, :timed_out, :malformed))
  expect mail_sites() is [:unconfirmed(_), :unconfirmed(_), :not_sent(_)]
  expect mail_sites() is [:unconfirmed(_), :unconfirmed(_), :sent]
  expect mail_sites() is [:unconfirmed(_), :unconfirmed(_), :sent_earlier]
  expect Relay.transmit.calls.size == 2
}

test "nothing is saved or sent if a site has two records" {
  _ = mail_sites([alder])
  record = copy Archive.records.values()[0]
  Archive.load_records.answer_next(:loaded([Record { ..record, site: "ALDER" }, record]))
  expect mail_sites() fails ArchiveFailed { why: "a site has two records" }
  expect Archive.save_plan.calls.size == 1 and Relay.offer.calls.size == 1
}

test "the new plan is saved before any revision or withdrawal is sent" {
  _ = mail_sites()
  Archive.save_plan.answer_next(:failed("full"))
  expect mail_sites([revised_alder], may_revise: true) fails ArchiveFailed { .. }
  expect Relay.offer.calls.size == 2

  expect mail_sites([revised_alder], may_revise: true) == [:sent, :sent, :sent, :sent]
  expect mail_sites([revised_alder], may_revise: each(true, false))
    == [:sent_earlier, :sent_earlier]
  expect Relay.transmit.calls.size == 6
}

test "a refused message doesn't hold up the site's others, or undo them" {
  _ = mail_sites([alder])
  Relay.transmit.answer_next(:accepted)
  Relay.transmit.answer_next(:refused("later"))
  expect mail_sites([revised_alder], may_revise: true) == [:sent, :not_sent("later"), :sent]
  expect mail_sites([revised_alder], may_revise: true) == [:sent_earlier, :sent]
}

test "a message with no answer holds up the site's others until the next run" {
  _ = mail_sites([alder])
  Relay.transmit.answer_next(:unanswered)
  expect mail_sites([revised_alder], may_revise: true)
    is [:unconfirmed(_), :not_sent(_), :not_sent(_)]
  expect mail_sites([revised_alder], may_revise: true) is [:unconfirmed(_), :sent, :sent]
}
