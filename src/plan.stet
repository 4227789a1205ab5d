// The plan, which gives each site its restoration time or the reason that it's refused.
import time { UnixSeconds }
import unicode
import ./sites { Site, has_no_repeats, name_key }

// `is_capped` means that the horizon ends the outage, and not the error.
pub data Restoration { at: UnixSeconds, seconds: Int, is_capped: Bool }

// When an outage starts, and when it has to end.
pub data Times { outage_start: UnixSeconds, restore_by: UnixSeconds }

pub fn times_of(site: Site, restoration: Restoration) -> Times {
  Times { outage_start: site.outage_start, restore_by: restoration.at }
}

// `restoration` is none if the site is refused.
pub data Entry { site: Site, restoration: Restoration? }

pub spec fn Entry.is_right(self, horizon: Int) -> Bool {
  budget = @site.budget
  match @restoration {
    none => budget.offset.units > budget.limit.units or -budget.offset.units > budget.limit.units
    some(restoration) => 0 <= restoration.seconds <= horizon
      and Int(restoration.at) == Int(@site.outage_start) + restoration.seconds
      and every t in 0..=restoration.seconds { budget.is_met_at(t) }
      and restoration.is_capped == budget.is_met_at(restoration.seconds + 1)
      and (not restoration.is_capped or restoration.seconds == horizon)
  }
}

pub type Plan { pub readonly horizon: Size, pub readonly entries: List<Entry> }
  claim every entry in @entries { entry.is_right(@horizon) }
  claim has_no_repeats(@entries.map(entry => entry.site))

const last_second = 253_402_300_799  // This is the end of the year 9999.

pub data PastCalendar { site: Text }

PastCalendar is Shown {
  fn text(self) -> Text { "{@site}'s restoration time is after the year 9999" }
}

fn plan_site(site: Site, horizon: Size) -> Entry {
  claim if succeeds { result.site == site and result.is_right(horizon) }
  claim if fails { Int(site.outage_start) + horizon > last_second }

  // Looking one second past the horizon tells a capped time from one that happens to end there.
  safe = site.budget.safe_seconds(horizon + 1) else return Entry { site, restoration: none }
  seconds = min(safe, horizon)
  end = Int(site.outage_start) + seconds
  if end > last_second { fail PastCalendar { site: site.name } }

  restoration = Restoration { at: UnixSeconds(end), seconds, is_capped: safe > horizon }
  Entry { site, restoration }
}

pub fn Plan.new(sites: [Site], horizon: Size) -> Plan {
  proved require has_no_repeats(sites)
  claim if succeeds {
    result.horizon == horizon and result.entries.map(entry => entry.site) == sites
  }

  claim if fails {
    any site in sites { Int(site.outage_start) + horizon > last_second }
  }

  var entries = List<Entry>()
  for site in sites { entries.push(plan_site(site, horizon)) }
  Plan { horizon, entries }
}

pub fn Plan.refused_count(self) -> Int { @entries.count(entry => entry.restoration is none) }

// Whether the plan gives the site these times.
pub spec fn Plan.gives(self, name: Str, times: Times) -> Bool {
  any entry in @entries {
    name_key(entry.site.name) == name_key(name)
      and entry.restoration is some(restoration)
      and times == Times { outage_start: entry.site.outage_start, restore_by: restoration.at }
  }
}

// The plan and the notices both write their times with this.
pub fn utc(second: UnixSeconds) -> Text {
  claim time.Timestamp.parse(result).to_parts() == (Int(second), 0)

  "{time.Timestamp.of(second.moment())}"
}

// Whether a row of the plan gives this site's name and times.
spec fn Entry.is_shown_in(self, row: [Text]) -> Bool {
  row.size == 5
    and row[0] == @site.name
    and row[1] == utc(@site.outage_start)
    and match @restoration {
      none => row[2] == "REFUSED"
      some(restoration) => row[2] == utc(restoration.at) and row[3] == "{restoration.seconds}"
    }
}

fn Entry.row(self) -> List<Text> {
  claim @is_shown_in(result)

  start = utc(@site.outage_start)
  limit = "{@site.budget.limit.text().without_trailing_zeros()} ns"
  restoration = @restoration else {
    offset = "{@site.budget.offset.text().without_trailing_zeros()} ns"
    why = "its offset of {offset} is already over the {limit} limit"
    return [@site.name, start, "REFUSED", "-", why]
  }

  why = if restoration.is_capped { "capped at the horizon" } else { "reaches the {limit} limit" }
  [@site.name, start, utc(restoration.at), "{restoration.seconds}", why]
}

pub fn Plan.text(self) -> Text {
  claim any unicode.format_table(rows, _) returned laid_out {
    result.starts_with(laid_out)
      and rows.size == @entries.size + 1
      and rows[0] == ["Site", "Outage start", "Restore by", "Seconds", "Why"]
      and every index, entry in @entries { entry.is_shown_in(rows[index + 1]) }
  }

  var rows: List<List<Text>> = [["Site", "Outage start", "Restore by", "Seconds", "Why"]]
  for entry in @entries { rows.push(entry.row()) }

  refused = @refused_count()
  unicode.format_table(rows, [:left, :left, :left, :right])
    + "\n{@entries.size - refused} planned, {refused} refused, with a horizon of {@horizon} s\n"
}
