const week = 604_800

const perfect = Budget {
  offset: 0,
  rate: 0,
  aging_per_day: 0,
  sensitivity_per_degree: 0,
  swing: 0,
  limit: 1000,
}

test "each term alone, worked by hand" {
  expect Budget { ..perfect, rate: 0.3 }.safe_seconds(week) == 3333
  expect Budget { ..perfect, offset: 400, rate: 0.5 }.safe_seconds(week) == 1200

  // ½ · (0.1728 / 86,400) · t² is 1,000 at t = 31,622.8.
  expect Budget { ..perfect, aging_per_day: 0.1728 }.safe_seconds(week) == 31_622
  expect Budget { ..perfect, sensitivity_per_degree: 0.05, swing: 4 }.safe_seconds(week) == 5000
}

test "the temperature never helps, whichever sign its sensitivity has" {
  budget = Budget {
    ..perfect,
    rate: each(0.3, -0.3),
    sensitivity_per_degree: each(0.05, -0.05),
    swing: 4,
  }

  expect budget.safe_seconds(week) == 2000
}

test "a rate that works against the offset buys time" {
  expect Budget { ..perfect, offset: 400, rate: -0.5 }.safe_seconds(week) == 2800
}

test "an error that passes the limit and comes back ends at the first crossing" {
  // 0.11·t - t² / 1,000,000 is over 1,000 from 10,000 s to 100,000 s, and is 0 at the horizon.
  expect Budget { ..perfect, rate: 0.11, aging_per_day: -0.1728 }.safe_seconds(110_000) == 10_000
}

test "an error that turns back in time runs on to the opposite limit" {
  // 0.03·t - t² / 1,000,000 peaks at 225, and is -1,000 at 50,000 s.
  expect Budget { ..perfect, rate: 0.03, aging_per_day: -0.1728 }.safe_seconds(week) == 50_000
}

test "a clock at its limit is within it, and a picosecond more is refused" {
  expect Budget { ..perfect, offset: 1000, rate: 0.1 }.safe_seconds(week) == 0
  expect Budget { ..perfect, offset: 1000, rate: -0.1 }.safe_seconds(week) == 20_000
  expect Budget { ..perfect, offset: each(1000.001, -1000.001) }.safe_seconds(week) is none
}

test "a clock that stays within its limit gets the whole horizon" {
  expect perfect.safe_seconds(week) == week
}

test "no value is too large" (budget: Budget, horizon: Size) {
  if budget.safe_seconds(horizon) is some(seconds) { expect 0 <= seconds <= horizon }
}

test "matches the formula in floating point" (offset: i8, rate: i8, aging: i8, thermal: i8) {
  budget = Budget {
    offset: Nanoseconds(offset),
    rate: Ppb(rate),
    aging_per_day: Ppb(Int(aging) * 21_600),
    sensitivity_per_degree: Ppb(thermal),
    swing: 0.25,
    limit: 500,
  }

  // Every term is a multiple of an eighth, so the floats are exact.
  var last = 0
  for second in 1..=200 {
    t = F64(second)
    drift = F64(offset) + F64(rate) * t + 0.5 * (F64(aging) / 4.0) * t * t
    if drift.abs() + F64(thermal).abs() * 0.25 * t > 500.0 { break }
    last = second
  }

  expect budget.safe_seconds(200) == last
}
