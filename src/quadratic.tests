fn curve(a: Int, b: Int, c: Int) -> Quadratic {
  Quadratic { a: Integer.from_int(a), b: Integer.from_int(b), c: Integer.from_int(c) }
}

test "a crossing is rounded down, and zero itself isn't above zero" {
  expect curve(1, 0, -99).last_before_positive(1000) == 9
  expect curve(1, 0, -100).last_before_positive(1000) == 10
  expect curve(0, 1, 0).last_before_positive(1000) == 0
}

test "a curve that crosses and comes back stops at the first crossing" {
  expect curve(-1, 30, -200).last_before_positive(1000) == 10  // The roots are 10 and 20.
}

test "a curve that doesn't cross in time runs to the horizon" {
  expect curve(-1, 20, -100).last_before_positive(1000) == 1000  // It touches zero at 10.
  expect curve(1, 0, -100).last_before_positive(5) == 5
  expect curve(0, 0, 0).last_before_positive(Int.max_value()) == Int.max_value()
}

test "a crossing that begins and ends between two seconds doesn't count" {
  expect curve(-4, 4, 0).last_before_positive(1000) == 1000
}

type Bend = Int where -5 <= it <= 5

test "matches trying each second in turn" (a: Bend, b: i8, depth: u8, horizon: u8) {
  c = -Int(depth)
  var last = 0
  for t in 1..=Int(horizon) {
    if a * t * t + Int(b) * t + c > 0 { break }
    last = t
  }

  expect curve(a, b, c).last_before_positive(horizon) == last
}
