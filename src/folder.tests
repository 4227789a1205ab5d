import system { FakeDisk }
import ./archive { Content, Status }
import ./plan { Times }

with Fs, Disk, FileInfo, FileControl = FakeDisk.new()

const minute = Content.times(Times { outage_start: 0, restore_by: 60 })

fn new_folder() -> Folder { reserve("march").prepare() }

fn record_for(site: Str, status: Status) -> Record {
  contacts = Map<Text, Status>.of_pairs([("ann@alder.test", status)])
  Record { site, contacts }
}

test "a site's latest record outlasts a power cut, whatever its name" (name: Text, status: Status) {
  with Archive = new_folder() {
    expect Archive.save_record(record_for(name, :unconfirmed("1", minute, none))) == :saved
    expect Archive.save_record(record_for(name, status)) == :saved
  }

  Disk.restart(0)
  with Archive = Folder.open("march", :edit) {
    expect Archive.load_records() == :loaded([record_for(name, status)])
  }
}

test "a record that has been loaded outlasts a power cut, even if its save was cut short" {
  record = record_for("Alder", :sent(minute))
  io.make_folders("march/sent")
  io.save("march/sent/.new", json.encode(record))
  io.rename("march/sent/.new", "march/sent/{file_name(record)}", durable: false)
  with Archive = Folder.open("march", :edit) { expect Archive.load_records() == :loaded([record]) }

  Disk.restart(0)
  with Archive = Folder.open("march", :edit) { expect Archive.load_records() == :loaded([record]) }
}

test "a record outlasts a power cut, even in a folder that a killed run has just made" {
  record = record_for("Alder", :sent(minute))
  io.make_folders("march", durable: false)
  reserved: Reservation = if each(true, false) { reserve("march") } else { :missing("march") }
  with Archive = reserved.prepare() { expect Archive.save_record(record) == :saved }

  Disk.restart(0)
  with Archive = Folder.open("march", :edit) { expect Archive.load_records() == :loaded([record]) }
}

// A change to this name would make the folders that are in use look damaged.
test "a site has the same file however it's spelled" {
  expect file_name(record_for(each("Ålesund", "ÅLESUND", "a\u{30a}lesund"), :sent(minute)))
    == "baa791751de93e42d90e67fb42c9a3222cb71fa897ac551d39bca67d73177ad1.json"
}

test "a damaged or misplaced record is an error" {
  record = record_for("Alder", :sent(minute))
  with Archive = new_folder() {
    Fs.files["march/sent/.leftover"] = []
    expect Archive.load_records() == :loaded([])

    (name, contents) = each((file_name(record), Text()), ("copy.json", json.encode(record)))
    io.save("march/sent/{name}", contents)
    expect Archive.load_records() is :failed(why) and why.contains("sent/{name} is damaged")
  }
}

test "a full disk is reported" {
  with Archive = new_folder() {
    Fs.free_bytes = 0
    expect Archive.save_plan("plan") is :failed(_)
    expect Archive.save_record(record_for("Alder", :sent(minute))) is :failed(_)
  }
}

test "a record from before times could be revised gives each contact the site's times" {
  saved = `{"site": "Alder", "outage_start": 0, "restore_by": 60, `
    + `"contacts": {"ann@alder.test": "sent", "al@alder.test": {"unconfirmed": "1"}}}`
  var record = record_for("Alder", :sent(minute))
  record.contacts["al@alder.test"] = :unconfirmed("1", minute, none)
  with Archive = new_folder() {
    io.save("march/sent/{file_name(record)}", saved)
    expect Archive.load_records() == :loaded([record])
  }
}

test "a record is damaged if one of its contacts can't be mailed, or can't be looked up" {
  var record = record_for("Alder", :sent(minute))
  record.contacts[each("al", "Al@alder.test")] = :sent(minute)
  with Archive = new_folder() {
    expect Archive.save_record(record) == :saved
    expect Archive.load_records() is :failed(why) and why.contains("is damaged")
  }
}
