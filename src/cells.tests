import ./test_helpers/lists { problem, problem_with }
import ./test_helpers/samples { birch, header, site_list }

test "a number that's too large is called that" {
  expect problem_with(",1000", each(",100000000000000000000", ",-100000000000000000000"))
    == "limit_ns: is too large, on line 3"
  expect problem_with(",0.3,", each(",1e30,", ", -9223372037\t,"))
    == "rate_ppb: is too large, on line 3"
}

table Figure            | places: Int | is_signed: Bool {
  offset_ns             | 3           | true
  rate_ppb              | 9           | true
  aging_ppb_per_day     | 9           | true
  sensitivity_ppb_per_c | 9           | true
  swing_c               | 3           | false
  limit_ns              | 3           | false
}

expect header.ends_with("outage_start," + Figure.all.map(figure => figure.name).join(","))

// Returns what's said to be wrong with a list that has this cell, apart from its column and line.
fn Figure.problem_with(self, cell: Str) -> Text {
  cells = Figure.all.map(figure => if figure == self { Text(cell) } else { "0" })
  said = problem(site_list([birch, "Oak,a@oak.test,2027-03-02T08:00:00Z,{cells.join(",")}"]))
  if said == "none" { return said }
  expect said.starts_with("{@name}: ") and said.contains(", on line 3")
  said.trim_prefix("{@name}: ").replace(", on line 3", "")
}

fn Figure.misfit(self) -> Text { "must be a number with at most {@places} decimal places" }

const exponent_hint = " (only a negative exponent is allowed)"

// `tenths` counts tenths of the column's last decimal place. It's written with `shift` digits after
// the point, and with whatever exponent makes up for that.
fn Figure.expect_true_reason(self, tenths: i128, shift: u8) {
  digits = "{tenths}".trim_prefix("-").pad_start(shift, '0')
  point = digits.size - shift
  exponent = Int(shift) - @places - 1
  var cell = "{if tenths < 0 { "-" } else { "" }}{digits[..point]}.{digits[point..]}"
  if exponent != 0 { cell.add("e{exponent}") }

  is_in_range = i128(Int.min_value()) * 10 <= tenths <= i128(Int.max_value()) * 10
  expect @problem_with(cell)
    == if not is_in_range {
      "is too large"
    } else if exponent > 0 {
      @misfit() + exponent_hint
    } else if tenths % 10 != 0 {
      @misfit()
    } else if tenths < 0 and not @is_signed {
      "can't be negative"
    } else {
      "none"
    }
}

test "a number is accepted or given a true reason, in any column" (tenths: i128, shift: u8) {
  each(Figure.all).expect_true_reason(tenths, shift)
}

test "the reason is true on both sides of the largest and the smallest number" {
  edge = i128(each(Int.min_value(), Int.max_value())) * 10
  figure = each(Figure.all)
  for step in -20..=20 {
    for shift in [u8(0), 4, 10, 30] { figure.expect_true_reason(edge + step, shift) }
  }
}

test "a number is only called too large if it is, however it's written" {
  figure = each(Figure.all)
  for cell in ["1e999", "-1E+1000", "1e0030", "1e99999999999999999999", "9".repeat(400)] {
    expect figure.problem_with(cell) == "is too large"
  }

  for cell in ["0e999", "1E3", "1.5e+3", "1e0"] {
    expect figure.problem_with(cell) == figure.misfit() + exponent_hint
  }

  for cell in ["1e-99999999999999999999", "inf", "ten", "100000000000000000000x"] {
    expect figure.problem_with(cell) == figure.misfit()
  }
}

type Meters = Decimal(2)
data Mast is csv.Csv { height: Meters }

test "a new column gets its reasons from its type" {
  (cell, reason): (Str, Str) = each(
    ("92233720368547758.08", "is too large"),
    ("0.001", "must be a number with at most 2 decimal places"),
  )
  _ = csv.decode<Mast>("height\n{cell}\n", ',') catch csv.RecordError(e) {
    expect explain<Mast>(e, cell) == "height: {reason}, on line 2"
    return
  }

  panic("the cell is rejected")
}
