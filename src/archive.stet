// The record of what each contact was mailed, which stops any run from mailing it again, and the
// port that keeps it and the plan. folder.stet implements that port.
import json { Json }
import smtp { Address }
import time { UnixSeconds }
import ./plan { Times }
import ./sites { contact_key, name_key }

// What a message says of a site.
pub type Content = times(Times) | withdrawal

// A contact is :unconfirmed from just before a message leaves until the relay has answered. `held`
// is what they still have if it never reaches them. The label `told` is that message's content, and
// has nothing to do with the command. It's kept because the layout in saved/ has it.
pub type Status = sent(Content) | unconfirmed(message_id: Text, told: Content, held: Content?)

pub fn Status.is_unconfirmed(self, message_id: Str) -> Bool {
  self is :unconfirmed(id, _, _) and id == message_id
}

pub spec fn Status.may_hold(self, times: Times) -> Bool {
  match self {
    :sent(content) => content == :times(times)
    :unconfirmed(_, content, held) => content == :times(times) or held == some(:times(times))
  }
}

// Returns times that the contact may hold, and that aren't the ones given.
pub fn Status.other_times(self, given: Times?) -> Times? {
  claim match result {
    some(times) => @may_hold(times) and given != times
    none => every times: Times { not @may_hold(times) or given == times }
  }

  match self {
    :sent(:times(times)) | :unconfirmed(_, :times(times), _) if given != times => times
    :unconfirmed(_, _, some(:times(times))) if given != times => times
    else => none
  }
}

// `contacts` has everyone who may have had a message about the site, by `sites.contact_key`.
pub data Record { site: Text, contacts: Map<Text, Status> }

pub Record is Json {
  is_saved = true
  version = 2

  fn upgrade(take old: RecordV1) -> Record {
    content = Content.times(Times { outage_start: old.outage_start, restore_by: old.restore_by })
    var contacts = Map<Text, Status>()
    for key, status in old.contacts {
      contacts[key] = match status {
        :sent => :sent(content)
        :unconfirmed(message_id) => :unconfirmed(message_id, content, none)
      }
    }

    Record { site: old.site, contacts }
  }
}

// Before times could be revised, all of a site's contacts had the same ones.
data RecordV1 {
  site: Text,
  outage_start: UnixSeconds,
  restore_by: UnixSeconds,
  contacts: Map<Text, StatusV1>,
}

type StatusV1 = sent | unconfirmed(message_id: Text)

pub RecordV1 is Json

// Returns a copy in which these contacts have this status.
pub fn Record.with_status(self, to: [Address], status: Status) -> Record {
  claim identical(result, Record { ..self, contacts: result.contacts })
  claim every key: Text {
    result.contacts.get(key)
      == if to.any(contact => contact_key(contact) == key) {
        some(status)
      } else {
        @contacts.get(key)
      }
  }

  var contacts = copy @contacts
  for index, contact in to {
    invariant every key: Text {
      contacts.get(key)
        == if to[..index].any(done => contact_key(done) == key) {
          some(status)
        } else {
          @contacts.get(key)
        }
    }

    contacts[contact_key(contact)] = status
  }

  Record { ..self, contacts }
}

// Returns what the message says, if it's unconfirmed for any contact.
pub fn Record.content_of(self, message_id: Str) -> Content? {
  claim (result is none) == every _, status in @contacts { not status.is_unconfirmed(message_id) }

  for _, status in @contacts {
    if status is :unconfirmed(id, content, _) and id == message_id { return content }
  }

  none
}

// Whether this is `earlier` with one message settled, and nothing else changed.
pub spec fn Record.is_settled(self, earlier: Record, message_id: Str, arrived: Bool) -> Bool {
  identical(self, Record { ..earlier, contacts: @contacts }) and every key: Text {
    if earlier.contacts.get(key) is some(:unconfirmed(id, content, held)) and id == message_id {
      match if arrived { some(content) } else { held } {
        some(kept) => @contacts.get(key) == :sent(kept)
        none => not @contacts.has(key)
      }
    } else {
      @contacts.get(key) == earlier.contacts.get(key)
    }
  }
}

// Ends the doubt about a message. If it didn't arrive, its contacts hold what they did before.
pub fn Record.settle(edit self, message_id: Str, arrived: Bool) {
  claim @is_settled(old self, message_id, arrived)

  for _, edit status in @contacts {
    if status is :unconfirmed(id, content, held) and id == message_id {
      if arrived { status = :sent(content) } else if held is some(kept) { status = :sent(kept) }
    }
  }

  @contacts.retain((_, status) => not status.is_unconfirmed(message_id))
}

pub port Archive {
  load_records() readonly within forever -> loaded(List<Record>) | failed(Text)
  save_plan(text: Str) keeps within forever -> saved | failed(Text)
  save_record(record: Record) keeps within forever -> saved | failed(Text)
}

// The functions below call the port, and turn each way in which it can go wrong into this failure.
pub data ArchiveFailed { why: Text }

const no_answer = "no answer came in time"

// Whether this is among the records that the archive gave.
pub spec fn was_loaded(record: Record) -> Bool {
  last Archive.load_records returned :loaded(records)
    and any loaded in records { identical(loaded, record) }
}

// Returns the records of the sites that may have a notice, by `name_key`.
pub fn load_records() -> Map<Text, Record> {
  claim if succeeds {
    last Archive.load_records returned :loaded(records) and every record in records {
      record.contacts.is_empty()
        or (result.get(name_key(record.site)) is some(found) and identical(found, record))
    }
  }

  claim if succeeds {
    every key, record in result {
      was_loaded(record) and key == name_key(record.site) and not record.contacts.is_empty()
    }
  }

  records = match Archive.load_records() {
    :loaded(records) => records.filter(record => not record.contacts.is_empty())
    :failed(why) => fail ArchiveFailed { why }
    :timed_out | :canceled | :malformed => fail ArchiveFailed { why: no_answer }
  }

  // Keeping only one of them could mail the other's contacts again.
  by_site = Map.of(records, record => (name_key(record.site), copy record))
  if by_site.size < records.size { fail ArchiveFailed { why: "a site has two records" } }
  by_site
}

// A site that has never been mailed gets an empty record.
pub fn record_of(name: Str, records: Map<Text, Record>) -> Record {
  records.get(name_key(name)) else Record { site: name, contacts: Map() }
}

pub fn save_plan(text: Str) {
  match Archive.save_plan(text) {
    :saved => {}
    :failed(why) => fail ArchiveFailed { why }
    :timed_out | :canceled | :malformed => fail ArchiveFailed { why: no_answer }
  }
}

pub fn save_record(record: Record) {
  match Archive.save_record(record) {
    :saved => {}
    :failed(why) => fail ArchiveFailed { why }
    :timed_out | :canceled | :malformed => fail ArchiveFailed { why: no_answer }
  }
}
