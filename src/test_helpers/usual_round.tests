// Follows a round of `usual_sites` through the fake relay, to compare what the commands report with
// what was delivered.
import server/scenarios { CommandResult, run_command, write_file }
import ./fake_relay { FakeMailroom, Letter, Mailroom }
import ./samples { alder, birch, cedar, everyone, revised_alder, site_list }
import ./scenes { mailed, notice_of, notices, preview, send, unconfirmed_id, with_sites }

with Mailroom = FakeMailroom {}

pub fn letters_to(contact: Str) -> List<Letter> {
  Mailroom.delivered.filter(letter => letter.to == contact)
}

pub fn has_one_copy_each() -> Bool { mailed().sorted() == everyone.sorted() }

pub fn doubtful_id(result: CommandResult) -> Text {
  unconfirmed_id(notice_of("ann@alder.test", result) else "") else panic("Ann's copy is in doubt")
}

// Looks for the message in the relay's log, as README.md asks, and returns the command to run.
pub fn truthful_settling(id: Str) -> Text {
  has_arrived = Mailroom.delivered.any(letter => letter.message.contains("Message-ID: <{id}@"))
  fate = if has_arrived { "arrived" } else { "lost" }
  "settle {id} --as {fate} --folder march"
}

pub fn settle_all_truthfully() {
  for id in notices(run_command(preview)).filter_map(notice => unconfirmed_id(notice)) {
    _ = run_command(truthful_settling(id))
  }
}

// Alder's time is earlier and Amy replaces Al, and Cedar is dropped.
pub fn write_changed_list() { write_file("sites.csv", site_list([revised_alder, birch])) }

// The restoration time in each of a contact's letters, in order, or none for a withdrawal.
pub fn times_mailed(contact: Str) -> List<Text?> {
  letters_to(contact).map(letter => {
    letter.message.cut_text("Restore by:     ").1.map(rest => Text(rest[..20]))
  })
}

pub const old_time = "2027-03-02T08:20:00Z"
pub const new_time = "2027-03-02T08:16:40Z"
pub const cedar_time = "2027-03-03T10:00:00Z"

// Whether everyone has had just the messages that the changed list calls for.
pub fn is_revised_once() -> Bool {
  times_mailed("ann@alder.test") == [old_time, new_time]
    and times_mailed("amy@alder.test") == [new_time]
    and times_mailed("al@alder.test") == [old_time, none]
    and times_mailed("cy@cedar.test") == [cedar_time, none]
}

// Al was mailed about both sites. Since then, Alder's time has changed, and he has left it.
pub fn after_al_left(scene: fn()) {
  als_cedar = cedar.replace("cy@cedar.test", "al@alder.test")
  with_sites([alder, als_cedar], () => {
    expect run_command(send).exit_code == 0

    write_file("sites.csv", site_list([revised_alder, als_cedar]))
    Mailroom.prepare(:accepts, "al@alder.test")
    scene()
  })
}

pub const tell_al = "told Alder al@alder.test --folder march"
