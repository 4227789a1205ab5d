// Keeps the plan, and a record of what each contact was mailed, so that no run mails it again.
import codec
import io
import json { Json }
import sha256
import smtp { Address }
import time { UnixSeconds }
import ./plan { Times }
import ./sites { contact_key }

// What a message says of a site.
pub type Told = times(Times) | withdrawal

// A contact is :unconfirmed from just before a message leaves until the relay has answered. `held`
// is what they still have if it never reaches them.
pub type Status = sent(Told) | unconfirmed(message_id: Text, told: Told, held: Told?)

pub fn Status.awaits(self, message_id: Str) -> Bool {
  self is :unconfirmed(id, _, _) and id == message_id
}

pub spec fn Status.may_hold(self, times: Times) -> Bool {
  match self {
    :sent(told) => told == :times(times)
    :unconfirmed(_, told, held) => told == :times(times) or held == some(:times(times))
  }
}

// Returns times that the contact may hold, and that aren't the ones given.
pub fn Status.other_times(self, given: Times?) -> Times? {
  claim match result {
    some(times) => @may_hold(times) and given != times
    none => every times: Times { not @may_hold(times) or given == times }
  }

  match self {
    :sent(:times(times)) | :unconfirmed(_, :times(times), _) if given != times => times
    :unconfirmed(_, _, some(:times(times))) if given != times => times
    else => none
  }
}

// `contacts` has everyone who may have had a message about the site, by `sites.contact_key`.
pub data Record { site: Text, contacts: Map<Text, Status> }

pub Record is Json {
  is_saved = true
  version = 2

  fn upgrade(take old: RecordV1) -> Record {
    told = Told.times(Times { outage_start: old.outage_start, restore_by: old.restore_by })
    var contacts = Map<Text, Status>()
    for key, status in old.contacts {
      contacts[key] = match status {
        :sent => :sent(told)
        :unconfirmed(message_id) => :unconfirmed(message_id, told, none)
      }
    }

    Record { site: old.site, contacts }
  }
}

// Before times could be revised, all of a site's contacts had the same ones.
data RecordV1 {
  site: Text,
  outage_start: UnixSeconds,
  restore_by: UnixSeconds,
  contacts: Map<Text, StatusV1>,
}

type StatusV1 = sent | unconfirmed(message_id: Text)

pub RecordV1 is Json

// Returns a copy in which these contacts have this status.
pub fn Record.with_status(self, to: [Address], status: Status) -> Record {
  claim identical(result, Record { ..self, contacts: result.contacts })
  claim every key: Text {
    result.contacts.get(key)
      == if to.any(contact => contact_key(contact) == key) {
        some(status)
      } else {
        @contacts.get(key)
      }
  }

  var contacts = copy @contacts
  for index, contact in to {
    invariant every key: Text {
      contacts.get(key)
        == if to[..index].any(done => contact_key(done) == key) {
          some(status)
        } else {
          @contacts.get(key)
        }
    }

    contacts[contact_key(contact)] = status
  }

  Record { ..self, contacts }
}

// Returns what the message says, if any contact is waiting on it.
pub fn Record.told_by(self, message_id: Str) -> Told? {
  claim (result is none) == every _, status in @contacts { not status.awaits(message_id) }

  for _, status in @contacts {
    if status is :unconfirmed(id, told, _) and id == message_id { return told }
  }

  none
}

// Whether this is `earlier` with one message settled, and nothing else changed.
pub spec fn Record.is_settled(self, earlier: Record, message_id: Str, arrived: Bool) -> Bool {
  identical(self, Record { ..earlier, contacts: @contacts }) and every key: Text {
    if earlier.contacts.get(key) is some(:unconfirmed(id, told, held)) and id == message_id {
      match if arrived { some(told) } else { held } {
        some(kept) => @contacts.get(key) == :sent(kept)
        none => not @contacts.has(key)
      }
    } else {
      @contacts.get(key) == earlier.contacts.get(key)
    }
  }
}

// Ends the doubt about a message. If it didn't arrive, its contacts hold what they did before.
pub fn Record.settle(edit self, message_id: Str, arrived: Bool) {
  claim @is_settled(old self, message_id, arrived)

  for _, edit status in @contacts {
    if status is :unconfirmed(id, told, held) and id == message_id {
      if arrived { status = :sent(told) } else if held is some(kept) { status = :sent(kept) }
    }
  }

  @contacts.retain((_, status) => not status.awaits(message_id))
}

pub port Archive {
  load_records() readonly within forever -> loaded(List<Record>) | failed(Text)
  save_plan(text: Str) keeps within forever -> saved | failed(Text)
  save_record(record: Record) keeps within forever -> saved | failed(Text)
}

// The plan is plan.txt, and each site has a file in sent/. Other runs are kept out while a Folder
// is open.
pub type Folder { path: Path, _lock: io.Lock, is_unused: Bool = false }

pub data InUse { folder: Text }

InUse is Shown {
  fn text(self) -> Text {
    "{@folder} is in use by another run. Try again when it has finished"
  }
}

fn lock_folder(path: Path, shared: Bool) -> io.Lock {
  io.lock("{path}/", 0s, shared) catch io.Error { reason: :busy, .. } {
    fail InUse { folder: "{path}" }
  }
}

pub fn Folder.open(path: Path) -> Folder {
  lock = lock_folder(path, shared: false)

  // A run that was killed, or whose sync failed, may have left a record that isn't on the disk yet.
  io.sync("{path}/sent")
  Folder { path, _lock: lock }
}

// Makes whatever a send needs. `found` is the folder, opened before the list was read. If there was
// none then, any round that's there now is another run's, whose list may be newer.
pub fn Folder.create(path: Path, take found: Folder? = none) -> Folder {
  is_new = found is none
  if is_new { io.make_folders(path) }
  folder = take found else Folder.open(path)
  if is_new and folder.has_round() { fail InUse { folder: "{path}" } }
  io.make_folders("{path}/sent")
  folder
}

// This changes nothing, so it's only for loading the records.
pub fn Folder.open_to_read(path: Path) -> Folder {
  lock = lock_folder(path, shared: true)
  Folder { path, _lock: lock, is_unused: not io.exists("{path}/sent") }
}

pub fn plan_file(folder: Path) -> Path { "{folder}/plan.txt" }

// A site's name may be too long for a file's, or have a slash in it.
fn file_name(record: Record) -> Text {
  "{codec.hex(sha256.sha256(sites.name_key(record.site)))}.json"
}

fn Folder.record_names(self) -> List<Text> {
  // An interrupted save leaves a hidden file behind.
  io.list_names("{@path}/sent").filter(name => not name.starts_with("."))
}

// Whether it has a saved plan or a record.
pub fn Folder.has_round(self) -> Bool {
  io.exists(plan_file(@path)) or (io.exists("{@path}/sent") and not @record_names().is_empty())
}

data Damaged { file: Text, why: Text }

// A record that can't be read is never skipped, since its site would be mailed again.
fn Folder.read_record(self, name: Str) -> Record {
  contents = io.read("{@path}/sent/{name}")
  record = json.decode_saved<Record>(contents) catch e { fail Damaged { file: name, why: "{e}" } }
  if name != file_name(record) { fail Damaged { file: name, why: "it has the wrong name" } }
  if record.contacts.any((key, _) => sites.contact_with_key(key) is none) {
    fail Damaged { file: name, why: "a contact isn't an address in lower case" }
  }

  record
}

fn Folder.read_records(self) -> List<Record> {
  var records = List<Record>()
  if @is_unused { return records }
  for name in @record_names() { records.push(@read_record(name)) }
  records
}

pub Folder is Archive {
  fn load_records(self) -> Archive.load_records {
    records = @read_records() catch e {
      return match e {
        io.Error(problem) => :failed("{problem}")
        Damaged(damage) => :failed("the record sent/{damage.file} is damaged: {damage.why}")
      }
    }

    :loaded(records)
  }

  fn save_plan(self, text: Str) -> Archive.save_plan {
    io.save(plan_file(@path), text) catch e { return :failed("{e}") }
    :saved
  }

  fn save_record(self, record: Record) -> Archive.save_record {
    contents = json.pretty(json.encode(record)) + "\n"
    io.save("{@path}/sent/{file_name(record)}", contents) catch e { return :failed("{e}") }
    :saved
  }
}
