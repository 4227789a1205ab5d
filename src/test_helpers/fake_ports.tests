// An archive and a relay in memory, for the tests that call the modules without a command line.
import smtp { Address }
import ../archive { Archive, Record }
import ../mailing { send_notices }
import ../plan { Plan }
import ../relay { Rejection, Relay }
import ../selection { Selection }
import ../sites { name_key }
import ../standing { Outcome }
import ./samples { address, site_list, usual_sites }

pub shared type FakeArchive { pub plan: Text = "", pub records: Map<Text, Record> = Map() }

pub FakeArchive is Archive {
  fn load_records(self) -> Archive.load_records { :loaded(@records.values()) }

  fn save_plan(edit self, text: Str) -> Archive.save_plan {
    @plan = text
    :saved
  }

  fn save_record(edit self, record: Record) -> Archive.save_record {
    @records[name_key(record.site)] = record
    :saved
  }
}

// `delivered` has an address for each copy of a message.
pub shared type FakeRelay {
  pub unknown_user: Text = "",
  pub envelope: List<Text> = [],
  pub delivered: List<Text> = [],
}

pub FakeRelay is Relay {
  fn offer(edit self, to: [Address]) -> Relay.offer {
    @envelope.clear()
    var rejections = List<Rejection>()
    for index, contact in to {
      if contact.as_str() == @unknown_user {
        rejections.push(Rejection { index, why: "no such user" })
      } else {
        @envelope.push(contact.as_str())
      }
    }

    if @envelope.is_empty() { :refused("no such user", rejections) } else { :ready(rejections) }
  }

  fn transmit(edit self, _message: Str) -> Relay.transmit {
    @delivered.append(replace(edit @envelope, []))
    :accepted
  }
}

// Mails these sites, and returns what became of each contact's message.
pub fn mail_sites(rows: [Str] = usual_sites, may_revise: Bool = false) -> List<Outcome> {
  planned = Plan.new(sites.read(site_list(rows)), 86_400)
  sender = address("timing@net.test")
  send_notices(planned, sender, may_revise, Selection.new([]))
    .map(delivery => copy delivery.outcome)
}
