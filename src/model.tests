// Compares the real commands with a plain model of the rules in NOTES.md, while the list is edited
// and the relay misbehaves.
import server/scenarios { read_file, run_command, write_file }
import ./fake_relay { Ending, FakeMailroom, Mailroom }
import ./main
import ./samples { site_list }

with scenarios
with Mailroom = FakeMailroom {}

// Ålesund's spellings differ in case outside ASCII, and in how the Å is typed.
table Station | spelled: Str | respelled: Str   | hour: Str {
  alesund     | "Ålesund"    | "a\u{30a}LESUND" | "2027-03-02T08"
  bern        | "Bern"       | "BERN"           | "2027-03-05T11"
}

// The clock gains a nanosecond each second, from an offset of 100 ns.
table Limit | nanoseconds: Int | restore_by: Str {
  minute    | 160              | ":01:00Z"
  hour      | 3699             | ":59:59Z"
  no_time   | 100              | ":00:00Z"
  refused   | 99               | ""
}

table Person | address: Str {
  ann        | "ann@net.test"
  bo         | "bo@net.test"
}

type Step =
  | send(Ending, unknown_user: Person?)
  | settle(Station, Person, arrived: Bool)
  | set_limit(Station, Limit)
  | set_contacts(Station, only: Person?)
  | drop_or_restore(Station)
  | respell

type Steps = List<Step> where it.size <= 12

data Listing { limit: Limit = :minute, only: Person? = none, is_listed: Bool = true }

fn Listing.contacts(self) -> List<Person> {
  Person.all.filter(person => person == (@only else person))
}

// `doubt` has the message's id while it's unconfirmed.
data Told { limit: Limit, doubt: Text? }

data Model {
  listings: List<Listing> = [Listing {}, Listing {}],
  is_respelled: Bool = false,
  told: Map<(Station, Person), Told> = Map(),
}

fn Model.listed(self) -> List<Station> {
  Station.all.filter(station => @listings[Int(station)].is_listed)
}

fn Model.csv(self) -> Text {
  rows = @listed().map(station => {
    listing = @listings[Int(station)]
    contacts = listing.contacts().map(person => person.address).join(";")
    who = if @is_respelled {
      "{station.respelled},{contacts.upper_ascii()}"
    } else {
      "{station.spelled},{contacts}"
    }

    "{who},{station.hour}:00:00Z,100,1,0,0,0,{listing.limit.nanoseconds}"
  })

  site_list(rows.map(row => row[..]))
}

fn Model.contradicts(self, station: Station, told: Told) -> Bool {
  listing = @listings[Int(station)]
  not listing.is_listed or listing.limit != told.limit
}

fn Model.contradicts_a_notice(self) -> Bool {
  @told.any(((station, _), told) => @contradicts(station, told))
}

// Whether the error is true of a notice that's in the way, and names the message if it's in doubt.
fn Model.is_explained_by(self, error: Str) -> Bool {
  @told.any(
    ((station, _), told) => @contradicts(station, told) and match told.doubt {
      some(id) => error.contains(id)
      none => error.contains("was mailed an outage from {station.hour}")
    }
  )
}

// What the report should say of a contact who has no notice yet, if the relay gets their message.
table reported(ending: Ending) -> Str {
  :accepts                                   => "sent"
  :refuses                                   => "NOT SENT"
  :keeps_and_hangs_up or :loses_and_hangs_up => "UNCONFIRMED"
}

fn Model.send(edit self, ending: Ending, unknown_user: Person?) {
  write_file("sites.csv", @csv())
  Mailroom.prepare(ending, unknown_user?.address else "")
  earlier_plan = read_file("outage/plan.txt")
  result = run_command(fake_relay.send)
  var letters = Deque.of(Mailroom.delivered)
  if @listed().is_empty() or @contradicts_a_notice() {
    expect result.exit_code == 2 and letters.is_empty()
    expect @listed().is_empty() or @is_explained_by(result.stderr)
    expect read_file("outage/plan.txt") == earlier_plan
    return
  }

  plan = read_file("outage/plan.txt") else panic("the plan is saved")
  expect result.stdout.starts_with(plan)
  var report = Deque.of(result.stdout.lines().filter(line => line.contains("@")))
  var exit_code = 0, has_hung_up = false
  for index, station in @listed() {
    listing = @listings[Int(station)]
    shown = plan.lines()[index + 1].words().list()[2]
    if listing.limit is :refused {
      expect shown == "REFUSED"
      exit_code = max(exit_code, 1)
      continue
    }

    expect shown == "{station.hour}{listing.limit.restore_by}"
    is_tried = not has_hung_up
    for person in listing.contacts() {
      row = (report.pop_front() else panic("every contact is reported")).words().list()
      expect row[0] == if @is_respelled { station.respelled } else { station.spelled }
      expect row[1].lower_ascii() == person.address
      notice = row[2..].join(" ")
      if not notice.starts_with("sent") { exit_code = 3 }

      if @told.get((station, person)) is some(told) {
        expect fake_relay.unconfirmed_id(notice) == told.doubt
        expect told.doubt is not none or notice == "sent earlier"
      } else if not is_tried or unknown_user == person {
        expect notice.starts_with("NOT SENT")
      } else {
        expect notice.cut(':').0 == reported(ending)
        if ending is :keeps_and_hangs_up | :loses_and_hangs_up { has_hung_up = true }
        if ending is not :refuses {
          doubt = fake_relay.unconfirmed_id(notice)
          @told[(station, person)] = Told { limit: listing.limit, doubt }
        }

        if ending is :accepts | :keeps_and_hangs_up {
          letter = letters.pop_front() else panic("the contact has a copy")
          expect letter.to == person.address
            and letter.message.contains("Restore by:     {shown}\n")
        }
      }
    }
  }

  expect report.is_empty() and letters.is_empty() and result.exit_code == exit_code
}

fn Model.settle(edit self, station: Station, person: Person, arrived: Bool) {
  id = copy @told.get((station, person))?.doubt else return
  fate = if arrived { "arrived" } else { "lost" }
  expect run_command("settle {id} --as {fate} --folder outage").exit_code == 0

  @told.retain((_, told) => arrived or told.doubt != id)
  for _, edit told in @told {
    if told.doubt == id { told.doubt = none }
  }
}

// A last run, on a good day, shows what the steps left in the folder.
fn follow(steps: [Step]) {
  scenarios.run(main.main, autostart: false, beside: fake_relay.serve, () => {
    var model = Model {}
    for step in steps {
      match step {
        :send(ending, unknown_user) => model.send(ending, unknown_user)
        :settle(station, person, arrived) => model.settle(station, person, arrived)
        :set_limit(station, limit) => model.listings[Int(station)].limit = limit
        :set_contacts(station, only) => model.listings[Int(station)].only = only
        :drop_or_restore(station) => {
          edit listing = model.listings[Int(station)]
          listing.is_listed = not listing.is_listed
        }
        :respell => model.is_respelled = not model.is_respelled
      }
    }

    model.send(:accepts, none)
  })
}

test "the commands agree with a plain model" (steps: Steps) { follow(steps) }

test "a site with no time to spare is mailed like any other" {
  follow([:set_limit(:alesund, :no_time)])
}

test "a name that isn't ASCII finds its record, however it's spelled" {
  follow([:send(:accepts, none), :send(:accepts, none), :respell])
}

test "a message that's settled frees its time only if it was lost" {
  follow([
    :send(each(Ending.all), each(none, some(Person.bo))),
    :settle(:alesund, :ann, each(true, false)),
    :set_limit(:alesund, each(Limit.all)),
  ])
}
