// How long a clock can run on its own oscillator. After t seconds, its worst time error is
//
//   |offset + rate·t + ½·aging·t²| + |sensitivity|·swing·t
//
// One part per billion (ppb) of frequency adds a nanosecond each second.
import big { Integer }
import ./quadratic { Quadratic }

pub type Nanoseconds = Decimal(3)
pub type Ppb = Decimal(9)
pub type Celsius = Decimal(3)
pub type Swing = Celsius where it >= 0, "can't be negative"
pub type Limit = Nanoseconds where it >= 0, "can't be negative"

// What adds to a site's time error, and how much error is allowed.
pub data Budget {
  offset: Nanoseconds,
  rate: Ppb,
  aging_per_day: Ppb,
  sensitivity_per_degree: Ppb,
  swing: Swing,
  limit: Limit,
}

// Errors are counted in ticks, which are small enough to make every term a whole number: a
// nanosecond is 10¹² times 172,800 of them, since aging is per day and is halved.
const two_days = 172_800
const ticks_per_picosecond = 1_000_000_000 * two_days

// The clock's signed error in ticks after t seconds, if the temperature doesn't change.
spec fn Budget.drift(self, t: Int) -> Int {
  172_800 * (@offset.units * 1_000_000_000 + @rate.units * 1000 * t)
    + @aging_per_day.units * 1000 * t * t
}

spec fn Budget.allowed(self) -> Int { 172_800 * @limit.units * 1_000_000_000 }

spec fn magnitude(n: Int) -> Int { max(n, -n) }

// The most that the temperature can add to that.
spec fn Budget.thermal(self, t: Int) -> Int {
  172_800 * magnitude(@sensitivity_per_degree.units) * @swing.units * t
}

pub spec fn Budget.is_met_at(self, t: Int) -> Bool {
  magnitude(@drift(t)) + @thermal(t) <= @allowed()
}

// By how many ticks the error is over the limit, on the fast side (1) or on the slow side (-1).
fn Budget.excess(self, side: Int) -> Quadratic {
  require side == 1 or side == -1
  claim every t: Int { result.at(t) == side * @drift(t) + @thermal(t) - @allowed() }

  aging = Integer.from_int(@aging_per_day.units).mul_int(1000 * side)
  rate = Integer.from_int(@rate.units).mul_int(1000 * side)
  thermal = Integer.from_int(@sensitivity_per_degree.units).abs().mul_int(@swing.units)
  offset = Integer.from_int(@offset.units).mul_int(side)
  Quadratic {
    a: aging,
    b: rate.add(thermal).mul_int(two_days),
    c: offset.sub_int(@limit.units).mul_int(ticks_per_picosecond),
  }
}

// Returns how many whole seconds the clock stays within its limit, up to `horizon`, or none if it's
// over the limit to begin with.
pub fn Budget.safe_seconds(self, horizon: Int) -> Int? {
  require horizon >= 0
  claim (result is none) == not @is_met_at(0)
  claim if result is some(seconds) {
    0 <= seconds <= horizon
      and every t in 0..=seconds { @is_met_at(t) }
      and (seconds == horizon or not @is_met_at(seconds + 1))
  }

  if @offset > @limit or @offset < -@limit { return none }
  fast = @excess(1)
  slow = @excess(-1)

  // The error is within the limit exactly when neither side is over it.
  prove every t: Int { @is_met_at(t) == (fast.at(t) <= 0 and slow.at(t) <= 0) }
  min(fast.last_before_positive(horizon), slow.last_before_positive(horizon))
}

// The harm to rule out: whatever the temperature does within the forecast, the real clock is never
// too fast or too slow before the time that it was given. `exposure` is the temperature's departure
// from where it began, added up over the t seconds, in thousandths of a degree-second.
pub proof fn no_weather_breaks_the_limit(budget: Budget, horizon: Size, t: Int, exposure: Int) {
  require t >= 0, -budget.swing.units * t <= exposure <= budget.swing.units * t
  claim if budget.safe_seconds(horizon) is some(seconds) and t <= seconds {
    error = budget.drift(t) + 172_800 * budget.sensitivity_per_degree.units * exposure
    -budget.allowed() <= error <= budget.allowed()
  }

  // The real temperature adds no more than the worst one does.
  prove magnitude(172_800 * budget.sensitivity_per_degree.units * exposure) <= budget.thermal(t)
}
