import ./archive { Archive }
import ./relay { Relay }
import ./settling { settle }
import ./test_helpers/fake_ports { FakeArchive, FakeRelay, mail_sites }
import ./test_helpers/samples { alder, birch, cedar, everyone }

with Archive = FakeArchive {}, Relay = FakeRelay {}

test "a plan that contradicts a notice is neither saved nor sent" {
  if each(true, false) { Relay.transmit.answer_next(:unanswered) }
  _ = mail_sites([alder])

  changed: Text = each(
    alder.replace(",1000", ",2000"),                  // The time is later.
    alder.replace(",1000", ",100"),                   // The site is refused.
    alder.replace("08:00:00Z,400", "08:10:00Z,700"),  // Only the start has moved.
    birch,                                            // The site is gone.
  )
  expect mail_sites([changed, cedar]) fails PlanChanged { record, .. } and record.site == "Alder"
  expect Archive.save_plan.calls.size == 1 and Relay.transmit.calls.size == 1
}

test "a corrected list mails only those who have no notice" {
  Relay.unknown_user = "cy@cedar.test"
  _ = mail_sites()

  Relay.unknown_user = ""
  respelled = alder.replace("Alder,ann", "ALDER,ANN")
  rows: [Str] = [cedar.replace(",1500", ",15"), birch.replace("-120.5", "-20"), respelled]
  expect mail_sites(rows) == [:sent, :sent, :sent_earlier, :sent_earlier]
  expect Relay.delivered == everyone + ["bo@birch.test"]
}

test "a time can change after its message was refused" {
  Relay.transmit.answer_next(:refused("later"))
  _ = mail_sites([alder])
  expect mail_sites([alder.replace(",1000", ",2000")]) == [:sent, :sent]
  expect mail_sites([alder]) fails PlanChanged { .. }
}

test "without revising, a withdrawal that may not have arrived is in the way" {
  _ = mail_sites()
  Relay.transmit.answer_next(:unanswered)
  [_, _, :unconfirmed(id)] =
    mail_sites([alder], may_revise: true) else panic("Cy's copy is in doubt")
  expect mail_sites([alder]) fails PlanChanged { .. }

  expect settle(id, arrived: true)?.site == "Cedar"
  expect mail_sites([alder]) == [:sent_earlier, :sent_earlier]
  expect mail_sites() fails PlanChanged { .. }
}
