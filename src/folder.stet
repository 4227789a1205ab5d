// A round's folder, which keeps the archive on disk, and the rules by which each command opens it.
import codec
import io
import json
import sha256
import ./archive { Archive, Record }
import ./sites

// Runs that only read may share a folder. One that edits it keeps all the others out.
pub type Access = read | edit

// The plan is plan.txt, and each site has a file in sent/. The lock lasts as long as the Folder.
pub type Folder { path: Path, access: Access, _lock: io.Lock }

// Why a command can't have its folder. Any other trouble with the disk is an io.Error.
pub type NotOpened = missing(io.Error) | no_round(folder: Text) | in_use(folder: Text)

NotOpened is Shown {
  fn text(self) -> Text {
    match self {
      :missing(e) => "{e}"
      :no_round(folder) => "{folder} has no saved plan or record to revise, so check --folder. "
        + "A round begins with a plain send"
      :in_use(folder) => "{folder} is in use by another run. Try again when it has finished"
    }
  }
}

fn Folder.lock(path: Path, access: Access) -> Folder {
  lock = io.lock("{path}/", 0s, shared: access is :read) catch io.Error { reason: :busy, .. } {
    fail NotOpened.in_use("{path}")
  }

  // A run that was killed, or whose sync failed, may have left a record that isn't on the disk yet.
  if access is :edit { io.sync("{path}/sent") }
  Folder { path, access, _lock: lock }
}

// Opens a folder that's already there, and creates nothing.
pub fn Folder.open(path: Path, access: Access) -> Folder {
  Folder.lock(path, access) catch io.Error(e) {
    if e.reason is :missing | :not_folder { fail NotOpened.missing(e) }
    fail e
  }
}

// `send` opens its folder in two steps. It reserves it before it reads the list, so that no run can
// mail a newer list meanwhile. It only creates anything once the list and the options have passed.
pub type Reservation = locked(Folder) | missing(Path)

// The first step, which locks the folder if it's there.
pub fn reserve(path: Path) -> Reservation {
  Reservation.locked(Folder.open(path, :edit)) catch NotOpened(:missing(_)) { :missing(path) }
}

// A revision needs a round, since a mistyped folder mustn't pass for one in which nobody holds
// anything. `name` is the folder as it was typed.
pub fn Reservation.check_has_round(self, name: Str) {
  if not (self is :locked(folder) and folder.has_round()) { fail NotOpened.no_round(name) }
}

// The second step, which makes whatever a send needs and the folder lacks.
pub fn Reservation.prepare(take self) -> Folder {
  folder = match take self {
    :locked(locked) => locked
    :missing(path) => Folder.create(path)
  }

  io.make_folders("{folder.path}/sent")
  folder
}

// The folder was missing when the list was read. So any round that's there now is another run's,
// whose list may be newer.
fn Folder.create(path: Path) -> Folder {
  io.make_folders(path)
  folder = Folder.lock(path, :edit)
  if folder.has_round() { fail NotOpened.in_use("{path}") }
  folder
}

pub fn plan_file(folder: Path) -> Path { "{folder}/plan.txt" }

// A site's name may be too long for a file's, or have a slash in it.
fn file_name(record: Record) -> Text {
  "{codec.hex(sha256.sha256(sites.name_key(record.site)))}.json"
}

fn Folder.record_names(self) -> List<Text> {
  // An interrupted save leaves a hidden file behind.
  io.list_names("{@path}/sent").filter(name => not name.starts_with("."))
}

// Whether it has a saved plan or a record.
pub fn Folder.has_round(self) -> Bool {
  io.exists(plan_file(@path)) or (io.exists("{@path}/sent") and not @record_names().is_empty())
}

data Damaged { file: Text, why: Text }

// A record that can't be read is never skipped, since its site would be mailed again.
fn Folder.read_record(self, name: Str) -> Record {
  contents = io.read("{@path}/sent/{name}")
  record = json.decode_saved<Record>(contents) catch e { fail Damaged { file: name, why: "{e}" } }
  if name != file_name(record) { fail Damaged { file: name, why: "it has the wrong name" } }
  if record.contacts.any((key, _) => sites.contact_with_key(key) is none) {
    fail Damaged { file: name, why: "a contact isn't an address in lower case" }
  }

  record
}

fn Folder.read_records(self) -> List<Record> {
  // Nobody holds anything in a folder that `send` has never used, so it can be previewed. But
  // there's nothing in it to edit, and `settle` and `told` report that sent/ is missing.
  if @access is :read and not io.exists("{@path}/sent") { return [] }

  var records = List<Record>()
  for name in @record_names() { records.push(@read_record(name)) }
  records
}

pub Folder is Archive {
  fn load_records(self) -> Archive.load_records {
    records = @read_records() catch e {
      return match e {
        io.Error(problem) => :failed("{problem}")
        Damaged(damage) => :failed("the record sent/{damage.file} is damaged: {damage.why}")
      }
    }

    :loaded(records)
  }

  fn save_plan(self, text: Str) -> Archive.save_plan {
    io.save(plan_file(@path), text) catch e { return :failed("{e}") }
    :saved
  }

  fn save_record(self, record: Record) -> Archive.save_record {
    contents = json.pretty(json.encode(record)) + "\n"
    io.save("{@path}/sent/{file_name(record)}", contents) catch e { return :failed("{e}") }
    :saved
  }
}
