// A round's folder, which keeps the archive on disk.
import codec
import io
import json
import sha256
import ./archive { Archive, Record }
import ./sites

// The plan is plan.txt, and each site has a file in sent/. Other runs are kept out while a Folder
// is open.
pub type Folder { path: Path, _lock: io.Lock, is_unused: Bool = false }

pub data InUse { folder: Text }

InUse is Shown {
  fn text(self) -> Text {
    "{@folder} is in use by another run. Try again when it has finished"
  }
}

fn lock_folder(path: Path, shared: Bool) -> io.Lock {
  io.lock("{path}/", 0s, shared) catch io.Error { reason: :busy, .. } {
    fail InUse { folder: "{path}" }
  }
}

pub fn Folder.open(path: Path) -> Folder {
  lock = lock_folder(path, shared: false)

  // A run that was killed, or whose sync failed, may have left a record that isn't on the disk yet.
  io.sync("{path}/sent")
  Folder { path, _lock: lock }
}

// Makes whatever a send needs. `found` is the folder, opened before the list was read. If there was
// none then, any round that's there now is another run's, whose list may be newer.
pub fn Folder.create(path: Path, take found: Folder? = none) -> Folder {
  is_new = found is none
  if is_new { io.make_folders(path) }
  folder = take found else Folder.open(path)
  if is_new and folder.has_round() { fail InUse { folder: "{path}" } }
  io.make_folders("{path}/sent")
  folder
}

// This changes nothing, so it's only for loading the records.
pub fn Folder.open_to_read(path: Path) -> Folder {
  lock = lock_folder(path, shared: true)
  Folder { path, _lock: lock, is_unused: not io.exists("{path}/sent") }
}

pub fn plan_file(folder: Path) -> Path { "{folder}/plan.txt" }

// A site's name may be too long for a file's, or have a slash in it.
fn file_name(record: Record) -> Text {
  "{codec.hex(sha256.sha256(sites.name_key(record.site)))}.json"
}

fn Folder.record_names(self) -> List<Text> {
  // An interrupted save leaves a hidden file behind.
  io.list_names("{@path}/sent").filter(name => not name.starts_with("."))
}

// Whether it has a saved plan or a record.
pub fn Folder.has_round(self) -> Bool {
  io.exists(plan_file(@path)) or (io.exists("{@path}/sent") and not @record_names().is_empty())
}

data Damaged { file: Text, why: Text }

// A record that can't be read is never skipped, since its site would be mailed again.
fn Folder.read_record(self, name: Str) -> Record {
  contents = io.read("{@path}/sent/{name}")
  record = json.decode_saved<Record>(contents) catch e { fail Damaged { file: name, why: "{e}" } }
  if name != file_name(record) { fail Damaged { file: name, why: "it has the wrong name" } }
  if record.contacts.any((key, _) => sites.contact_with_key(key) is none) {
    fail Damaged { file: name, why: "a contact isn't an address in lower case" }
  }

  record
}

fn Folder.read_records(self) -> List<Record> {
  var records = List<Record>()
  if @is_unused { return records }
  for name in @record_names() { records.push(@read_record(name)) }
  records
}

pub Folder is Archive {
  fn load_records(self) -> Archive.load_records {
    records = @read_records() catch e {
      return match e {
        io.Error(problem) => :failed("{problem}")
        Damaged(damage) => :failed("the record sent/{damage.file} is damaged: {damage.why}")
      }
    }

    :loaded(records)
  }

  fn save_plan(self, text: Str) -> Archive.save_plan {
    io.save(plan_file(@path), text) catch e { return :failed("{e}") }
    :saved
  }

  fn save_record(self, record: Record) -> Archive.save_record {
    contents = json.pretty(json.encode(record)) + "\n"
    io.save("{@path}/sent/{file_name(record)}", contents) catch e { return :failed("{e}") }
    :saved
  }
}
