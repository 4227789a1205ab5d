import ./samples { alder, birch, cedar, header, site_list }

fn problem(text: Str) -> Text {
  _ = read(text) catch e { return e.message }
  "none"
}

fn problem_with(part: Str, replacement: Str) -> Text {
  problem(site_list([birch, alder.replace(part, replacement)]))
}

test "each column goes to its own term" {
  sites = read(site_list(["Oak,a@oak.test,1970-01-01T01:01:00+01:00,-1.5,2e-3,-3,4,5,6"]))
  expect sites.size == 1 and sites[0].name == "Oak" and sites[0].outage_start == 60
  expect sites[0].budget == Budget {
    offset: -1.5,
    rate: 0.002,
    aging_per_day: -3,
    sensitivity_per_degree: 4,
    swing: 5,
    limit: 6,
  }
}

test "spaces, empty rows and a byte-order mark are ignored" {
  untidy = "\u{feff}" + site_list([alder, ",,,,,,,,", "", cedar]).replace(",", " , ")
  expect read(untidy).map(site => site.name) == ["Alder", "Cedar"]
}

test "extra columns are ignored, but the table has to be regular" {
  expect read("{header},note,,\n{alder},x,y,z\n")[0].budget == read(site_list([alder]))[0].budget
  expect problem("{header},note,note\n{alder},x,y\n") == "two columns have the same name, on line 1"
  expect problem(site_list([alder, each(" ", ",,")]))
    == "a row has a different number of cells than the header, on line 3"
}

test "a contact who is listed twice counts once" {
  sites = read(site_list([alder.replace(";", "; ANN@Alder.test ")]))
  expect sites[0].contacts.map(contact => "{contact.as_str()}")
    == ["ann@alder.test", "al@alder.test"]
}

// The claims use the same two keys as the code, so they can't tell if a key is wrong.
test "addresses that differ in more than case are different contacts" {
  others = "ann@birch.test ann@mail.alder.test ann+gnss@alder.test a.nn@alder.test"
  expect read(site_list([alder.replace("al@alder.test", others)]))[0].contacts.size == 5
}

test "names that differ in more than case are different sites" {
  names: List<Text> = ["Ålesund", "Alesund", "Ålesund 2", "Åle sund", "Ålesund-2"]
  rows = names.map(name => alder.replace("Alder", name))
  expect read(site_list(rows.map(row => row[..]))).map(site => site.name) == names

  twice = site_list([rows[0], alder.replace("Alder", each("ålesund", "A\u{30a}LESUND"))])
  expect problem(twice).ends_with("is listed twice, on line 3")
}

test "a mistake is reported with its line" {
  expect problem_with("Alder", "") == "the site has no name, on line 3"
  expect problem_with("Alder", "birch") == "birch is listed twice, on line 3"
  expect problem_with("Alder", "\"A\nBcc: x\"")
    == "the site's name has a control character, on line 3"
  expect problem_with("al@alder.test", "al") == `"al" isn't an email address, on line 3`
  expect problem_with("ann@alder.test;al@alder.test", ";") == "the site has no contacts, on line 3"
  expect problem_with(":00Z", ":00.5Z") == "the outage has to start on a whole second, on line 3"
  expect problem("{header}\n") == "no site is listed"
}

test "a value is never guessed or rounded" {
  expect problem_with(":00Z", ":00")
    == "outage_start: must be a date and time, such as 2026-01-02T03:04:05Z, on line 3"
  expect problem_with(",0.3,", ",,")
    == "rate_ppb: is empty, but must be a number with at most 9 decimal places, on line 3"
  expect problem_with(",0.3,", each(",0.0000000001,", ",\"0,3\",", ",1e30,"))
    == "rate_ppb: must be a number with at most 9 decimal places, on line 3"
  expect problem_with(",4,", ",-4,") == "swing_c: can't be negative, on line 3"
  expect problem_with(",1000", ",-1") == "limit_ns: can't be negative, on line 3"
  expect problem_with(",1000", "")
    == "a row has a different number of cells than the header, on line 3"
  expect problem(site_list([alder]).replace("swing_c", "swing_f"))
    == "swing_c: there's no column with this name (no field matches 'swing_f'), on line 2"
}

test "a damaged list is read or rejected, without a crash" (position: u16, new_byte: u8?) {
  var input = site_list([alder, birch]).into_bytes()
  index = Int(position) % input.size
  if new_byte is some(byte) { input[index] = byte } else { input.truncate(index) }
  _ = problem(input.utf8_lossy())
}
