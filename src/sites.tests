import ./test_helpers/lists { problem, problem_with }
import ./test_helpers/samples { alder, birch, cedar, header, site_list }

test "each column goes to its own term" {
  sites = read(site_list(["Oak,a@oak.test,1970-01-01T01:01:00+01:00,-1.5,2e-3,-3,4,5,6"]))
  expect sites.size == 1 and sites[0].name == "Oak" and sites[0].outage_start == 60
  expect sites[0].budget == Budget {
    offset: -1.5,
    rate: 0.002,
    aging_per_day: -3,
    sensitivity_per_degree: 4,
    swing: 5,
    limit: 6,
  }
}

test "spaces, empty rows and a byte-order mark are ignored" {
  untidy = "\u{feff}" + site_list([alder, ",,,,,,,,", "", cedar]).replace(",", " , ")
  expect read(untidy).map(site => site.name) == ["Alder", "Cedar"]
}

test "extra columns are ignored, but the table has to be regular" {
  expect read("{header},note,,\n{alder},x,y,z\n")[0].budget == read(site_list([alder]))[0].budget
  expect problem("{header},note,note\n{alder},x,y\n") == "two columns have the same name, on line 1"
  expect problem(site_list([alder, each(" ", ",,")]))
    == "a row has a different number of cells than the header, on line 3"
}

test "a contact who is listed twice counts once" {
  sites = read(site_list([alder.replace(";", "; ANN@Alder.test ")]))
  expect sites[0].contacts.map(contact => "{contact.as_str()}")
    == ["ann@alder.test", "al@alder.test"]
}

// The claims use the same two keys as the code, so they can't tell if a key is wrong.
test "addresses that differ in more than case are different contacts" {
  others = "ann@birch.test ann@mail.alder.test ann+gnss@alder.test a.nn@alder.test"
  expect read(site_list([alder.replace("al@alder.test", others)]))[0].contacts.size == 5
}

test "names that differ in more than case are different sites" {
  names: List<Text> = ["Ålesund", "Alesund", "Ålesund 2", "Åle sund", "Ålesund-2"]
  rows = names.map(name => alder.replace("Alder", name))
  expect read(site_list(rows.map(row => row[..]))).map(site => site.name) == names

  twice = site_list([rows[0], alder.replace("Alder", each("ålesund", "A\u{30a}LESUND"))])
  expect problem(twice).ends_with("is listed twice, on line 3")
}

test "a mistake is reported with its line" {
  expect problem_with("Alder", "") == "the site has no name, on line 3"
  expect problem_with("Alder", "birch") == "birch is listed twice, on line 3"
  expect problem_with("Alder", "\"A\nBcc: x\"") == line_break_on(3)
  expect problem_with("Alder", "A\u{1b}[2J") == "the site's name has a control character, on line 3"
  expect problem_with("al@alder.test", "al") == `"al" isn't an email address, on line 3`
  expect problem_with("ann@alder.test;al@alder.test", ";") == "the site has no contacts, on line 3"
  expect problem_with(":00Z", ":00.5Z") == "the outage has to start on a whole second, on line 3"
  expect problem("{header}\n") == "no site is listed"
}

test "a value is never guessed or rounded" {
  expect problem_with(":00Z", ":00")
    == "outage_start: must be a date and time, such as 2026-01-02T03:04:05Z, on line 3"
  expect problem_with(",0.3,", ",,")
    == "rate_ppb: is empty, but must be a number with at most 9 decimal places, on line 3"
  expect problem_with(",0.3,", each(",0.0000000001,", ",\"0,3\","))
    == "rate_ppb: must be a number with at most 9 decimal places, on line 3"
  expect problem_with(",4,", ",-4,") == "swing_c: can't be negative, on line 3"
  expect problem_with(",1000", ",-1") == "limit_ns: can't be negative, on line 3"
  expect problem_with(",1000", "")
    == "a row has a different number of cells than the header, on line 3"
  expect problem(site_list([alder]).replace("swing_c", "swing_f"))
    == "swing_c: there's no column with this name (no field matches 'swing_f'), on line 2"
}

test "a damaged list is read or rejected, without a crash" (position: u16, new_byte: u8?) {
  var input = site_list([alder, birch]).into_bytes()
  index = Int(position) % input.size
  if new_byte is some(byte) { input[index] = byte } else { input.truncate(index) }
  _ = problem(input.utf8_lossy())
}

// A list as it was typed, with an extra column at each end. Row 0 has the headings.
data Typed { rows: List<List<Text>>, line_end: Text }

type RowIndex = Int where 0 <= it <= 3
type ColumnIndex = Int where 0 <= it <= 10

const name_column = 1
const contacts_column = 2

fn Typed.new(line_end: Str) -> Typed {
  lines: List<Text> = ["notes,{header},more", "x,{alder},y", ",{birch},", "x,{cedar},y"]
  Typed { rows: lines.map(line => line.split(',').map(cell => Text(cell))), line_end }
}

fn Typed.text(self) -> Text { @rows.map(row => row.join(",") + @line_end).join("") }

type Stray = alone | before | after | inside

fn Typed.add_quote(edit self, row: RowIndex, column: ColumnIndex, stray: Stray) {
  edit cell = @rows[row][column]
  cell = match stray {
    :alone => "\""
    :before => "\"{cell}"
    :after => "{cell}\""
    :inside => "{cell}\" wide"
  }
}

fn without_quotes(name: Str) -> Text { name.replace("\"", "").trim() }

fn Typed.expect_no_site_is_lost(self) {
  sites = read(@text()) catch _ { return }

  // A quote that's alone takes the place of the name that was there.
  expect sites.map(site => without_quotes(site.name))
    == @rows[1..].map(row => without_quotes(row[name_column]))
}

test "a name that's been typed over with quotes is still a site" {
  var typed = Typed.new("\n")
  for stray in [Stray.alone, :before, :before, :before] { typed.add_quote(1, name_column, stray) }
  expect read(typed.text()).map(site => site.name) == ["\"", "Birch", "Cedar"]
  typed.expect_no_site_is_lost()
}

test "wherever quotes stray, each site is read or the list is rejected" (
  quotes: List<(RowIndex, ColumnIndex, Stray)>,
) {
  var typed = Typed.new(each("\n", "\r\n"))
  for (row, column, stray) in quotes {
    typed.add_quote(row, column, stray)
    typed.expect_no_site_is_lost()
  }
}

fn line_break_on(line: Int) -> Text {
  "a cell has a line break, on line {line} (look for a stray quote)"
}

test "two stray quotes on different lines are reported at the first, in any columns" {
  for first in 0..=10 {
    for second in 0..=10 {
      for (row, later_row) in [(0, 1), (1, 2), (1, 3)] {
        for stray in Stray.all {
          var typed = Typed.new("\n")
          typed.add_quote(row, first, :before)
          typed.add_quote(later_row, second, stray)
          if row > 0 and first == contacts_column {
            expect read(typed.text()) fails InvalidList { .. }
          } else {
            expect problem(typed.text()) == line_break_on(row + 1)
          }
        }
      }
    }
  }
}

test "only a contacts cell may have a line break" (
  row: RowIndex,
  column: ColumnIndex,
  has_long_contacts: Bool,
  has_empty_first_line: Bool,
) {
  var typed = Typed.new(each("\n", "\r\n"))
  line_break: Str = each("\n", "\r\n", "\r")
  edit cell = typed.rows[row][column]
  cell = "\"{cell}{line_break}\""

  var line = row + 1
  if has_long_contacts and row > 1 {
    typed.rows[1][contacts_column] = "\"ann@alder.test{typed.line_end}al@alder.test\""
    line += 1
  }

  var text = typed.text()
  if has_empty_first_line {
    text.insert(0, typed.line_end)
    line += 1
  }

  if row > 0 and column == contacts_column {
    expect read(text).map(site => site.contacts.size) == [2, 1, 1]
  } else {
    expect problem(text) == line_break_on(line)
  }
}

test "a line break is also rejected in a row that's otherwise empty" {
  expect problem(site_list([alder, "\"\n\",,,,,,,,"])) == line_break_on(3)
}

test "a quote that takes in no other line keeps its own error" {
  expect problem_with(",1000", ",\"") == "a quote isn't closed, on line 3"
  expect problem_with(",1000", ",2\"").starts_with("an unquoted cell contains a quote, on line 3")
  expect problem_with("Alder", "\"A\"lder")
    .starts_with("there's text after a cell's closing quote, on line 3")
}

test "the contacts' heading may have spaces around it" {
  list = site_list(["Oak,\"a@oak.test\nb@oak.test\",2027-03-02T08:00:00Z,0,0,0,0,0,1"])
  expect read(list.replace("contacts", " contacts "))[0].contacts.size == 2
}

test "any address can be reached by its key" (local_part: Text) {
  domain: Str = each("Alder.Test", "[192.0.2.1]", "[IPv6:2001:DB8::1]")
  contact = Address.parse("{each("Ann", local_part)}@{domain}") else return
  expect contact_with_key(contact_key(contact)) is not none
}
