// Reads the engineer's list of sites, which is a CSV file.
import csv
import smtp { Address }
import time { UnixSeconds }
import unicode
import ./budget { Budget, Limit, Nanoseconds, Ppb, Swing }
import ./cells

pub type Contacts = List<Address> where it.size > 0
pub data Site { name: Text, contacts: Contacts, outage_start: UnixSeconds, budget: Budget }

// Two names with the same key are the same site.
pub fn name_key(name: Str) -> Text { unicode.name_key(name) }

// Two addresses with the same key are the same contact.
pub fn address_key(address: Str) -> Text { address.lower_ascii() }

pub fn contact_key(contact: Address) -> Text { address_key(contact.as_str()) }

// Returns an address that has this key, to reach someone who's no longer listed.
pub fn contact_with_key(key: Str) -> Address? {
  claim if result is some(contact) { contact_key(contact) == key }

  // This tag is the one part of an address that can't be in lower case.
  contact = try Address.parse(key.replace("@[ipv6:", "@[IPv6:"))
  if contact_key(contact) == key { contact } else { none }
}

// No site is listed twice, and nor is any contact of one site. Either would mean a second copy.
pub spec fn has_no_repeats(sites: [Site]) -> Bool {
  sites.all_distinct(site => name_key(site.name))
    and every site in sites { site.contacts.all_distinct(contact => contact_key(contact)) }
}

pub data InvalidList { message: Text }

fn invalid(line: Int, problem: Str) -> InvalidList {
  InvalidList { message: "{problem}, on line {line}" }
}

// No column has a default, since a term that was left out would make an outage look safer.
data Row is csv.Csv {
  site: Text,
  contacts: Text,
  outage_start: time.Timestamp,
  offset_ns: Nanoseconds,
  rate_ppb: Ppb,
  aging_ppb_per_day: Ppb,
  sensitivity_ppb_per_c: Ppb,
  swing_c: Swing,
  limit_ns: Limit,
}

const contact_separators = ascii_set(" ;,\t\r\n")

fn read_contacts(cell: Str, line: Int) -> Contacts {
  claim if succeeds { result.all_distinct(contact => contact_key(contact)) }

  var contacts = List<Address>(), seen = Set<Text>()
  for word in cell.split_in(contact_separators) {
    invariant every contact in contacts { seen.has(contact_key(contact)) }

    if word.is_empty() { continue }
    contact = Address.parse(word) else fail invalid(line, "\"{word}\" isn't an email address")
    if seen.add(contact_key(contact)) { contacts.push(contact) }
  }

  if contacts.is_empty() { fail invalid(line, "the site has no contacts") }
  contacts
}

fn Row.to_site(self, line: Int) -> Site {
  name = unicode.trim(@site)
  if name.is_empty() { fail invalid(line, "the site has no name") }
  if name.chars.any(char => char.is_unsafe_to_print()) {
    fail invalid(line, "the site's name has a control character")
  }

  (start, nanoseconds) = @outage_start.to_parts()
  if nanoseconds != 0 {
    fail invalid(line, "the outage has to start on a whole second")
  }

  Site {
    name,
    contacts: read_contacts(@contacts, line),
    outage_start: UnixSeconds(start),
    budget: Budget {
      offset: @offset_ns,
      rate: @rate_ppb,
      aging_per_day: @aging_ppb_per_day,
      sensitivity_per_degree: @sensitivity_ppb_per_c,
      swing: @swing_c,
      limit: @limit_ns,
    },
  }
}

fn has_line_break(cell: Str) -> Bool { cell.has('\n') or cell.has('\r') }

// Finds the first row with a line break outside its contacts, and returns the line that it begins
// on. A named reader wouldn't do, since such a row may also have the wrong number of cells.
fn find_line_break(text: Str) -> Int? {
  var reader = csv.reader(text, ',')
  if not reader.next() { return none }
  if reader.row.any(heading => has_line_break(heading)) { return reader.line }

  contacts_column = reader.row.find_where(heading => heading.trim() == "contacts")
  while reader.next() {
    for column, cell in reader.row {
      if column != contacts_column and has_line_break(cell) { return reader.line }
    }
  }

  none
}

// Two stray quotes make one cell of all the lines between them, which would hide those sites. They
// can't hide in a contacts cell, where every word has to be an address.
fn check_line_breaks(text: Str) {
  found = find_line_break(text) catch problem {
    // The quote at fault may only be closing a stray one, so close that on the same line and look
    // again. Any other mistake is left for the reading of the rows to report.
    earlier_lines = text.lines().first_items(problem.line - 1).join("\n")
    find_line_break("{earlier_lines}\n\"") catch _ { none }
  }

  if found is some(line) {
    fail InvalidList { message: "a cell has a line break, on line {line} (look for a stray quote)" }
  }
}

fn read_rows(text: Str) -> List<Site> {
  claim if succeeds { has_no_repeats(result) }

  check_line_breaks(text)
  var reader = csv.named_reader(text, ',')
  reader.rename_columns(name => name.trim())

  var sites = List<Site>(), names = Set<Text>()
  while reader.next() {
    invariant has_no_repeats(sites)
    invariant every site in sites { names.has(name_key(site.name)) }

    if reader.row.all(cell => cell.is_blank()) { continue }  // Spreadsheets leave such rows.
    row = reader.decode<Row>(csv.RecordOptions { trim_cells: true }) catch problem {
      cell = reader.get(problem.column)?.trim() else ""
      fail InvalidList { message: cells.explain<Row>(problem, cell) }
    }

    site = row.to_site(reader.line)
    if not names.add(name_key(site.name)) {
      fail invalid(reader.line, "{site.name} is listed twice")
    }

    sites.push(site)
  }

  sites
}

// One mistake rejects the whole list, so that nothing is mailed from a file that's being misread.
pub fn read(text: Str) -> List<Site> {
  claim if succeeds { has_no_repeats(result) }

  sites = read_rows(text) catch e {
    fail match e {
      InvalidList(problem) => problem
      csv.ParseError(problem) => InvalidList { message: "{problem}" }
    }
  }

  if sites.is_empty() { fail InvalidList { message: "no site is listed" } }
  sites
}
