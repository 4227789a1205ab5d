import ./archive { ArchiveFailed }
import ./relay { Rejection }
import ./test_helpers/samples {
  address, alder, birch, cedar, everyone, revised_alder, site_list, usual_sites,
}
import ./settling { settle }
import ./sites
import ./standing { Outcome }

shared type FakeArchive { plan: Text = "", records: Map<Text, Record> = Map() }

FakeArchive is Archive {
  fn load_records(self) -> Archive.load_records { :loaded(@records.values()) }

  fn save_plan(edit self, text: Str) -> Archive.save_plan {
    @plan = text
    :saved
  }

  fn save_record(edit self, record: Record) -> Archive.save_record {
    @records[name_key(record.site)] = record
    :saved
  }
}

// `delivered` has an address for each copy of a message.
shared type FakeRelay {
  unknown_user: Text = "",
  envelope: List<Text> = [],
  delivered: List<Text> = [],
}

FakeRelay is Relay {
  fn offer(edit self, to: [Address]) -> Relay.offer {
    @envelope.clear()
    var rejections = List<Rejection>()
    for index, contact in to {
      if contact.as_str() == @unknown_user {
        rejections.push(Rejection { index, why: "no such user" })
      } else {
        @envelope.push(contact.as_str())
      }
    }

    if @envelope.is_empty() { :refused("no such user", rejections) } else { :ready(rejections) }
  }

  fn transmit(edit self, _message: Str) -> Relay.transmit {
    @delivered.append(replace(edit @envelope, []))
    :accepted
  }
}

with Archive = FakeArchive {}, Relay = FakeRelay {}

// Mails these sites, and returns what became of each contact's message.
fn mail_sites(rows: [Str] = usual_sites, may_revise: Bool = false) -> List<Outcome> {
  planned = Plan.new(sites.read(site_list(rows)), 86_400)
  sender = address("timing@net.test")
  send_notices(planned, sender, may_revise, Selection.new([]))
    .map(delivery => copy delivery.outcome)
}

test "each planned site gets one message, and a refused site gets none" {
  expect mail_sites() == [:sent, :sent, :sent]
  expect mail_sites() == [:sent_earlier, :sent_earlier, :sent_earlier]
  expect Relay.delivered == everyone and Relay.transmit.calls.size == 2
}

test "the plan is saved before any notice is sent" {
  _ = mail_sites()
  expect Relay.transmit called
  expect before Relay.offer(_) { Archive.save_plan returned :saved }
  expect before Relay.transmit(_) { Archive.save_plan returned :saved }
  expect Archive.plan.contains("2027-03-02T08:20:00Z")
}

test "nothing is sent if the plan can't be saved" {
  Archive.save_plan.answer_next(each(:failed("full"), :timed_out))
  expect mail_sites() fails ArchiveFailed { .. }
  expect Relay.offer never called
}

test "nothing is sent unless its contacts are on record" {
  Archive.save_record.answer_next(each(:failed("full"), :timed_out))
  expect mail_sites() fails ArchiveFailed { .. }
  expect Relay.transmit never called
}

test "a later run mails only the contact who was refused" {
  Relay.unknown_user = "ann@alder.test"
  expect mail_sites() == [:not_sent("no such user"), :sent, :sent]

  Relay.unknown_user = ""
  expect mail_sites() == [:sent, :sent_earlier, :sent_earlier]
  expect Relay.delivered.sorted() == everyone.sorted()
}

test "a refused message doesn't hold up other sites, and is sent again later" {
  if each(true, false) {
    Relay.offer.answer_next(:refused("later", []))
  } else {
    Relay.transmit.answer_next(:refused("later"))
  }

  expect mail_sites() == [:not_sent("later"), :not_sent("later"), :sent]
  expect mail_sites() == [:sent, :sent, :sent_earlier]
}

test "a relay that's out of service is tried only once" {
  Relay.offer.answer_next(:unavailable("down"))
  expect mail_sites() == [:not_sent("down"), :not_sent("down"), :not_sent("down")]
  expect Relay.offer.calls.size == 1
}

test "a relay that stalls on one site's address is still tried for the next" {
  Relay.offer.answer_next(
    each(
      :cut_short(:stalled("timed out", [])),
      :stalled("timed out", []),
      :cut_short(:refused("timed out", [])),
    )
  )
  expect mail_sites() == [:not_sent("timed out"), :not_sent("timed out"), :sent]
}

test "a message with no answer ends the run, and is never sent again" {
  Relay.transmit.answer_next(each(:unanswered, :timed_out, :malformed))
  expect mail_sites() is [:unconfirmed(_), :unconfirmed(_), :not_sent(_)]
  expect mail_sites() is [:unconfirmed(_), :unconfirmed(_), :sent]
  expect mail_sites() is [:unconfirmed(_), :unconfirmed(_), :sent_earlier]
  expect Relay.transmit.calls.size == 2
}

test "a plan that contradicts a notice is neither saved nor sent" {
  if each(true, false) { Relay.transmit.answer_next(:unanswered) }
  _ = mail_sites([alder])

  changed: Text = each(
    alder.replace(",1000", ",2000"),                  // The time is later.
    alder.replace(",1000", ",100"),                   // The site is refused.
    alder.replace("08:00:00Z,400", "08:10:00Z,700"),  // Only the start has moved.
    birch,                                            // The site is gone.
  )
  expect mail_sites([changed, cedar]) fails PlanChanged { record, .. } and record.site == "Alder"
  expect Archive.save_plan.calls.size == 1 and Relay.transmit.calls.size == 1
}

test "nothing is saved or sent if a site has two records" {
  _ = mail_sites([alder])
  record = copy Archive.records.values()[0]
  Archive.load_records.answer_next(:loaded([Record { ..record, site: "ALDER" }, record]))
  expect mail_sites() fails ArchiveFailed { why: "a site has two records" }
  expect Archive.save_plan.calls.size == 1 and Relay.offer.calls.size == 1
}

test "a corrected list mails only those who have no notice" {
  Relay.unknown_user = "cy@cedar.test"
  _ = mail_sites()

  Relay.unknown_user = ""
  respelled = alder.replace("Alder,ann", "ALDER,ANN")
  rows: [Str] = [cedar.replace(",1500", ",15"), birch.replace("-120.5", "-20"), respelled]
  expect mail_sites(rows) == [:sent, :sent, :sent_earlier, :sent_earlier]
  expect Relay.delivered == everyone + ["bo@birch.test"]
}

test "a time can change after its message was refused" {
  Relay.transmit.answer_next(:refused("later"))
  _ = mail_sites([alder])
  expect mail_sites([alder.replace(",1000", ",2000")]) == [:sent, :sent]
  expect mail_sites([alder]) fails PlanChanged { .. }
}

test "settling one message leaves the others in doubt" {
  Relay.unknown_user = "al@alder.test"
  Relay.transmit.answer_next(:timed_out)
  [:unconfirmed(first), :not_sent(_)] = mail_sites([alder]) else panic("Ann's copy is in doubt")

  Relay.unknown_user = ""
  Relay.transmit.answer_next(:timed_out)
  [_, :unconfirmed(second)] = mail_sites([alder]) else panic("Al's copy is in doubt")

  expect settle(first, arrived: true)?.site == "Alder"
  expect settle(first, arrived: false) is none
  expect mail_sites([alder]) == [:sent_earlier, :unconfirmed(second)]

  expect settle(second, arrived: false)?.site == "Alder"
  expect mail_sites([alder]) == [:sent_earlier, :sent]
  expect Relay.delivered == ["al@alder.test"]
}

test "the new plan is saved before any revision or withdrawal is sent" {
  _ = mail_sites()
  Archive.save_plan.answer_next(:failed("full"))
  expect mail_sites([revised_alder], may_revise: true) fails ArchiveFailed { .. }
  expect Relay.offer.calls.size == 2

  expect mail_sites([revised_alder], may_revise: true) == [:sent, :sent, :sent, :sent]
  expect mail_sites([revised_alder], may_revise: each(true, false))
    == [:sent_earlier, :sent_earlier]
  expect Relay.transmit.calls.size == 6
}

test "a refused message doesn't hold up the site's others, or undo them" {
  _ = mail_sites([alder])
  Relay.transmit.answer_next(:accepted)
  Relay.transmit.answer_next(:refused("later"))
  expect mail_sites([revised_alder], may_revise: true) == [:sent, :not_sent("later"), :sent]
  expect mail_sites([revised_alder], may_revise: true) == [:sent_earlier, :sent]
}

test "a message with no answer holds up the site's others until the next run" {
  _ = mail_sites([alder])
  Relay.transmit.answer_next(:unanswered)
  expect mail_sites([revised_alder], may_revise: true)
    is [:unconfirmed(_), :not_sent(_), :not_sent(_)]
  expect mail_sites([revised_alder], may_revise: true) is [:unconfirmed(_), :sent, :sent]
}

test "without revising, a withdrawal that may not have arrived is in the way" {
  _ = mail_sites()
  Relay.transmit.answer_next(:unanswered)
  [_, _, :unconfirmed(id)] =
    mail_sites([alder], may_revise: true) else panic("Cy's copy is in doubt")
  expect mail_sites([alder]) fails PlanChanged { .. }

  expect settle(id, arrived: true)?.site == "Cedar"
  expect mail_sites([alder]) == [:sent_earlier, :sent_earlier]
  expect mail_sites() fails PlanChanged { .. }
}
