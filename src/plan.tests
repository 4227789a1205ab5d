import ./test_helpers/samples { alder, cedar, site_list }
import ./sites

fn plan_of(row: Str, horizon: Size) -> Plan { Plan.new(sites.read(site_list([row])), horizon) }

fn restoration_of(row: Str, horizon: Size) -> Restoration {
  plan_of(row, horizon).entries[0].restoration else panic("the site is planned")
}

test "a time is capped only if the next second is still within the limit" {
  short = restoration_of(alder, 1199)
  expect short.seconds == 1199 and short.is_capped

  enough = restoration_of(alder, each(1200, 1201))
  expect enough.seconds == 1200 and not enough.is_capped
  expect utc(enough.at) == "2027-03-02T08:20:00Z"
}

test "a time that can't be written is an error" {
  late = cedar.replace("2027-03-02T11:00:00+01:00", "9999-12-31T23:59:00Z")
  expect utc(restoration_of(late, 59).at) == "9999-12-31T23:59:59Z"
  expect plan_of(late, 60) fails PastCalendar { site: "Cedar" }
}
