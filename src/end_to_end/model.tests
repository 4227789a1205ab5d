// Compares the real commands with a plain model of the rules in README.md and NOTES.md, while the
// list is edited and the relay misbehaves.
import server/scenarios { CommandResult, read_file, run_command, write_file }
import ../test_helpers/fake_relay { Ending, FakeMailroom, Letter, Mailroom }
import ../test_helpers/samples { site_list }
import ../test_helpers/scenes { disk_contents, preview, revise, send, unconfirmed_id, with_sites }

with scenarios
with Mailroom = FakeMailroom {}

// Ålesund's spellings differ in case outside ASCII, and in how the Å is typed.
table Station | spelled: Str | respelled: Str   | hour: Str {
  alesund     | "Ålesund"    | "a\u{30a}LESUND" | "2027-03-02T08"
  bern        | "Bern"       | "BERN"           | "2027-03-05T11"
}

// The clock gains a nanosecond each second, from an offset of 100 ns.
table Limit | nanoseconds: Int | restore_by: Str {
  minute    | 160              | ":01:00Z"
  hour      | 3699             | ":59:59Z"
  no_time   | 100              | ":00:00Z"
  refused   | 99               | ""
}

table Person | address: Str {
  ann        | "ann@net.test"
  bo         | "bo@net.test"
}

type Step =
  | send(Ending, unknown_user: Person?)
  | revise(Ending, unknown_user: Person?)
  | settle(Station, Person, arrived: Bool)
  | tell(Station, Person)
  | set_limit(Station, Limit)
  | set_contacts(Station, only: Person?)
  | drop_or_restore(Station)
  | respell
  | name(Station)
  | name_none

type Steps = List<Step> where it.size <= 12

data Listing { limit: Limit = :minute, only: Person? = none, is_listed: Bool = true }

fn Listing.contacts(self) -> List<Person> {
  Person.all.filter(person => person == (@only else person))
}

// A message is known by the limit that its times came from, and a withdrawal by :refused.
data Doubt { id: Text, content: Limit }

data Model {
  listings: List<Listing> = [Listing {}, Listing {}],
  is_respelled: Bool = false,
  has_begun: Bool = false,
  held: Map<(Station, Person), Limit> = Map(),
  doubts: Map<(Station, Person), Doubt> = Map(),
  mailed_as: Map<Station, Text> = Map(),
  named: List<Station> = [],  // what each command is given as --only
}

fn Model.is_named(self, station: Station) -> Bool { @named.is_empty() or @named.has(station) }

fn Model.run(self, command: Str) -> CommandResult {
  run_command(command + @named.map(station => " --only {station.respelled}").join(""))
}

fn Model.name_error(self) -> Text? {
  unknown = try @named.first_where(station => not @listed().has(station) and not @has_mail(station))
  "holdover: no site is named {unknown.respelled}\n"
}

fn Model.listed(self) -> List<Station> {
  Station.all.filter(station => @listings[Int(station)].is_listed)
}

fn Model.csv(self) -> Text {
  rows = @listed().map(station => {
    listing = @listings[Int(station)]
    contacts = listing.contacts().map(person => person.address).join(";")
    who = if @is_respelled {
      "{station.respelled},{contacts.upper_ascii()}"
    } else {
      "{station.spelled},{contacts}"
    }

    "{who},{station.hour}:00:00Z,100,1,0,0,0,{listing.limit.nanoseconds}"
  })

  site_list(rows.map(row => row[..]))
}

fn Model.name(self, station: Station) -> Text {
  if not @listings[Int(station)].is_listed { return @mailed_as.get(station) else "" }
  if @is_respelled { station.respelled } else { station.spelled }
}

fn Model.given(self, station: Station) -> Limit {
  listing = @listings[Int(station)]
  if listing.is_listed { listing.limit } else { :refused }
}

fn Model.is_contact(self, station: Station, person: Person) -> Bool {
  @given(station) is not :refused and @listings[Int(station)].contacts().has(person)
}

fn Model.is_stale(self, station: Station, content: Limit?) -> Bool {
  content is some(limit) and limit is not :refused and limit != @given(station)
}

fn Model.due(self, station: Station, person: Person) -> Str {
  held = @held.get((station, person))
  if @doubts.has((station, person)) { return "-" }
  if not @is_contact(station, person) {
    return if @is_stale(station, held) { "withdrawal" } else { "-" }
  }

  if held is none { "first" } else if held != @given(station) { "revision" } else { "-" }
}

// What an error could truly say, for each contact who's in the way of a send that doesn't revise.
fn Model.objections(self) -> List<Text> {
  var objections = List<Text>()
  for station in Station.all {
    for person in Person.all {
      held = @held.get((station, person))
      if @doubts.get((station, person)) is some(doubt) {
        if @is_stale(station, held) or @is_stale(station, doubt.content) {
          objections.push(doubt.id)
        }
      } else if @is_stale(station, held) {
        objections.push("was mailed an outage from {station.hour}")
      } else if @due(station, person) == "revision" {
        objections.push("was mailed a withdrawal")
      }
    }
  }

  objections
}

// Who has a row in the report without --only, in order. Bern sorts before Ålesund.
fn Model.rows(self, shows_others: Bool) -> List<(Station, Person)> {
  var rows = List<(Station, Person)>()
  for station in Station.all {
    for person in Person.all {
      if @is_contact(station, person) { rows.push((station, person)) }
    }
  }

  for station in Station.all.reversed() {
    for person in Person.all {
      is_owed = @doubts.has((station, person)) or @due(station, person) == "withdrawal"
      if shows_others and is_owed and not @is_contact(station, person) {
        rows.push((station, person))
      }
    }
  }

  rows
}

// Each message's site and people, in the order that they're tried.
fn Model.messages(self) -> List<(Station, List<Person>)> {
  var messages = List<(Station, List<Person>)>()
  for station in @listed() + Station.all.filter(station => not @listed().has(station)) {
    if not @is_named(station) { continue }
    people = @rows(true).filter(row => row.0 == station).map(row => row.1)
    due = people.filter(person => @due(station, person) != "-")
    for group in due.chunks_by(person => (@due(station, person), @held.get((station, person)))) {
      messages.push((station, copy group))
    }
  }

  messages
}

fn Model.expect_letter(self, letter: Letter, station: Station, person: Person) {
  text = letter.message.replace("=\n", "")
  due = @due(station, person)
  expect letter.to == person.address
  expect text.contains("Restore by:") == (due != "withdrawal")
  if due != "withdrawal" {
    expect text.contains("Restore by:     {station.hour}{@given(station).restore_by}\n")
  } else if not @listed().has(station) {
    expect text.contains("no longer listed")
  } else {
    expect text.contains(
      if @given(station) is :refused { "refused" } else { "no longer its contact" }
    )
  }

  match @held.get((station, person)) {
    none => expect not text.contains("replaces")
    some(:refused) => expect text.contains("replaces the withdrawal")
    some(held) => expect text.contains("Old deadline:   {station.hour}{held.restore_by}\n")
  }
}

// Checks each row but for its Notice, and returns those.
fn Model.notices(
  self,
  result: CommandResult,
  shows_messages: Bool,
) -> Map<(Station, Person), Text> {
  lines = result.stdout.lines().filter(line => line.contains("@"))
  rows = @rows(shows_messages).filter(row => @is_named(row.0))
  expect lines.size == rows.size

  var notices = Map<(Station, Person), Text>()
  for index, (station, person) in rows {
    cells = lines[index].words().list()
    is_capitals = @is_respelled and @is_contact(station, person)
    expect cells[0] == @name(station)
    expect cells[1] == if is_capitals { person.address.upper_ascii() } else { Text(person.address) }
    expect not shows_messages or cells[2] == @due(station, person)
    notice = cells[if shows_messages { 3 } else { 2 }..].join(" ")
    if @due(station, person) == "-" {
      expect unconfirmed_id(notice) == @doubts.get((station, person))?.id
      expect @doubts.has((station, person)) or notice == "sent earlier"
    }

    notices[(station, person)] = notice
  }

  notices
}

fn Model.plan_exit_code(self) -> u8 {
  if @listed().any(station => @given(station) is :refused) { 1 } else { 0 }
}

fn Model.preview(self) {
  if @listed().is_empty() or read_file("march/plan.txt") is none { return }
  result = @run(preview)
  if @name_error() is some(stderr) {
    expect result == CommandResult { exit_code: 2, stderr }
    return
  }

  expect result.exit_code == @plan_exit_code()
  for (station, person), notice in @notices(result, true) {
    expect (notice == "due") == (@due(station, person) != "-")
  }
}

// What the report should say of a contact who's due a message, if the relay gets it.
table reported(ending: Ending) -> Str {
  :accepts                                   => "sent"
  :refuses                                   => "NOT SENT"
  :keeps_and_hangs_up or :loses_and_hangs_up => "UNCONFIRMED"
}

fn Model.send(edit self, ending: Ending, unknown_user: Person?, may_revise: Bool) {
  write_file("sites.csv", @csv())
  Mailroom.prepare(ending, unknown_user?.address else "")
  earlier_plan = read_file("march/plan.txt")
  @preview()
  result = @run(if may_revise { revise } else { send })
  var letters = Deque.of(Mailroom.delivered)
  errors: List<Text> = match @name_error() {
    _ if may_revise and not @has_begun => ["march has no saved plan or record"]
    some(error) => [error]
    none => if may_revise { [] } else { @objections() }
  }

  if @listed().is_empty() or not errors.is_empty() {
    expect result.exit_code == 2 and letters.is_empty()
    expect @listed().is_empty() or errors.any(words => result.stderr.contains(words))
    expect read_file("march/plan.txt") == earlier_plan
    return
  }

  @has_begun = true
  plan = read_file("march/plan.txt") else panic("the plan is saved")
  expect result.stdout.starts_with(plan)
  for index, station in @listed() {
    shown = plan.lines()[index + 1].words().list()[2]
    limit = @given(station)
    expect shown == if limit is :refused { "REFUSED" } else { "{station.hour}{limit.restore_by}" }
  }

  notices = @notices(result, may_revise)
  var has_hung_up = false
  for (station, people) in @messages() {
    is_tried = not has_hung_up
    for person in people {
      notice = notices[(station, person)]
      if not is_tried or unknown_user == person {
        expect notice.starts_with("NOT SENT")
        continue
      }

      expect notice.cut(':').0 == reported(ending)
      if ending is :accepts | :keeps_and_hangs_up {
        @expect_letter(letters.pop_front() else panic("the contact has a copy"), station, person)
      }

      content = if @is_contact(station, person) { @given(station) } else { Limit.refused }
      if ending is not :refuses and not @has_mail(station) { @mailed_as[station] = @name(station) }
      if ending is :accepts { @held[(station, person)] = content }
      if unconfirmed_id(notice) is some(id) {
        @doubts[(station, person)] = Doubt { id, content }
        has_hung_up = true
      }
    }
  }

  left_waiting = @rows(may_revise).filter(row => {
    not @is_named(row.0) and (@doubts.has(row) or @due(row.0, row.1) != "-")
  })

  expect result.stderr.count("@") == left_waiting.size
  for (station, person) in left_waiting {
    expect result.stderr.contains(@name(station)) and result.stderr.contains(person.address)
  }

  is_complete = left_waiting.is_empty() and notices.all((_, notice) => notice.starts_with("sent"))
  expect letters.is_empty() and result.exit_code == if is_complete { @plan_exit_code() } else { 3 }
  if result.exit_code is 0 | 1 { @expect_everyone_up_to_date() }
}

// This is rule 9, whichever sites were named.
fn Model.expect_everyone_up_to_date(self) {
  for station in Station.all {
    for person in Person.all {
      held = @held.get((station, person))
      expect not @is_stale(station, held)
      expect not @is_stale(station, @doubts.get((station, person))?.content)
      expect not @is_contact(station, person) or held == @given(station)
    }
  }
}

fn Model.has_mail(self, station: Station) -> Bool {
  Person.all.any(person => @held.has((station, person)) or @doubts.has((station, person)))
}

fn Model.settle(edit self, station: Station, person: Person, arrived: Bool) {
  Doubt { id, content } = copy @doubts.get((station, person)) else return
  (fate, words): (Str, Str) = if arrived { ("arrived", "arrived") } else { ("lost", "was lost") }
  message = if content is :refused {
    "withdrawal"
  } else {
    "notice for {station.hour}{content.restore_by}"
  }

  expect run_command("settle {id} --as {fate} --folder march") == CommandResult {
    stdout: "{@mailed_as[station]}: the {message} {words}.\n"
      + "Run plan with --folder to see what's still due.\n",
  }

  for who, doubt in @doubts {
    if arrived and doubt.id == id { @held[who] = doubt.content }
  }

  @doubts.retain((_, doubt) => doubt.id != id)
}

fn Model.tell(edit self, station: Station, person: Person) {
  Mailroom.prepare(:accepts, "")
  before = disk_contents()
  address = if @is_respelled { person.address.upper_ascii() } else { Text(person.address) }
  result = run_command("told {station.respelled} {address} --folder march")
  expect Mailroom.delivered.is_empty()
  if @held.get((station, person)) is none | some(:refused) or @doubts.has((station, person)) {
    expect result.exit_code == 2 and disk_contents() == before
    expect not @has_begun or result.stderr.contains(person.address)
    return
  }

  stdout = "{@mailed_as[station]}: {person.address} now holds the withdrawal.\n"
  expect result == CommandResult { stdout }
  @held[(station, person)] = :refused
}

// However a round has gone, it can be finished after Bo has left and his mailbox has been closed.
fn Model.finish_without_bo(edit self) {
  for station in Station.all {
    @listings[Int(station)] = Listing { limit: :hour, only: :ann }
    for person in Person.all { @settle(station, person, arrived: true) }
    if @due(station, :bo) == "withdrawal" { @tell(station, :bo) }
  }

  @send(:accepts, :bo, may_revise: @has_begun)
  @expect_everyone_up_to_date()
}

// The last runs, on a good day, show what the steps left in the folder.
fn follow(steps: [Step], has_bo_left: Bool = false) {
  with_sites([], () => {
    var model = Model {}
    for step in steps {
      match step {
        :send(ending, unknown_user) => model.send(ending, unknown_user, may_revise: false)
        :revise(ending, unknown_user) => model.send(ending, unknown_user, may_revise: true)
        :settle(station, person, arrived) => model.settle(station, person, arrived)
        :tell(station, person) => model.tell(station, person)
        :set_limit(station, limit) => model.listings[Int(station)].limit = limit
        :set_contacts(station, only) => model.listings[Int(station)].only = only
        :drop_or_restore(station) => {
          edit listing = model.listings[Int(station)]
          listing.is_listed = not listing.is_listed
        }
        :respell => model.is_respelled = not model.is_respelled
        :name(station) => model.named.push(station)
        :name_none => model.named.clear()
      }
    }

    model.named.clear()
    if has_bo_left { model.finish_without_bo() }
    model.send(:accepts, none, may_revise: false)
    model.send(:accepts, none, may_revise: true)
  })
}

test "the commands agree with a plain model" (steps: Steps) { follow(steps) }

test "a site with no time to spare is mailed like any other" {
  follow([:set_limit(:alesund, :no_time)])
}

test "a name that isn't ASCII finds its record, however it's spelled" {
  follow([:send(:accepts, none), :send(:accepts, none), :respell])
}

test "a message that's settled frees its time only if it was lost" {
  follow([
    :send(each(Ending.all), each(none, some(Person.bo))),
    :settle(:alesund, :ann, each(true, false)),
    :set_limit(:alesund, each(Limit.all)),
  ])
}

// Drawn steps often change nothing that was mailed, so this starts with everyone holding times.
test "revisions agree with a plain model" (steps: Steps) {
  follow([Step.send(:accepts, none), :set_limit(:bern, :hour)] + steps)
}

test "going back to earlier times is a revision, however the one between them ended" {
  follow([
    :send(:accepts, none),
    :set_limit(:alesund, each(:hour, :refused)),
    :revise(each(Ending.all), :bo),
    :send(:accepts, none),
    :settle(:alesund, :ann, each(true, false)),
    :set_limit(:alesund, :minute),
  ])
}

test "contacts who hold different times each hear what's replaced for them" {
  follow([
    :send(:accepts, none),
    :set_limit(:bern, :hour),
    :revise(:accepts, :ann),
    each(:set_limit(:bern, :no_time), :set_limit(:bern, :refused), :drop_or_restore(:bern)),
    :respell,
  ])
}

test "a removed contact hears nothing until the times change" {
  follow([
    :send(:accepts, none),
    :set_contacts(:bern, :bo),
    :revise(:accepts, none),
    :set_limit(:bern, :hour),
    :revise(each(Ending.all), each(none, some(Person.bo))),
    :send(:accepts, none),
    :set_contacts(:bern, none),
  ])
}

// Drawn steps seldom name a site before they send, so this starts with one named and both changed.
test "runs with --only agree with a plain model" (named: Station, steps: Steps) {
  changes = Station.all.map(station => Step.set_limit(station, :hour))
  follow([Step.send(:accepts, none), :name(named)] + changes + steps)
}

test "a site that isn't named is waiting until its message is known to have arrived" {
  follow([
    :name(:bern),
    :send(each(Ending.all), none),
    :name_none,
    :name(:alesund),
    each(:set_limit(:bern, :minute), :set_contacts(:bern, :bo), :drop_or_restore(:bern)),
    :send(:accepts, none),
    :revise(:accepts, none),
  ])
}

test "a dropped site can be named only if it may have been mailed" {
  follow([
    :send(each(Ending.all), none),
    :drop_or_restore(:alesund),
    :name(:alesund),
    :revise(:accepts, none),
    :settle(:alesund, :ann, each(true, false)),
    :revise(:accepts, none),
  ])
}

test "no round is blocked for good by a closed mailbox" (steps: Steps) {
  follow([Step.send(:accepts, none)] + steps, has_bo_left: true)
}

test "a contact who was told is treated just as one who was mailed a withdrawal" {
  follow([
    :send(:accepts, none),
    each(:respell, :set_limit(:alesund, :hour), :drop_or_restore(:alesund)),
    :revise(each(Ending.all), :ann),
    :tell(:alesund, each(Person.all)),
    :tell(:alesund, :bo),
  ])
}
