// Finds the last whole second before a quadratic first rises above zero. The arithmetic is exact,
// so no rounding can move the answer past the crossing.
import big { Integer }

// a·t² + b·t + c
pub data Quadratic { a: Integer, b: Integer, c: Integer }

pub spec fn Quadratic.at(self, t: Int) -> Int { @a.value() * t * t + @b.value() * t + @c.value() }

fn Quadratic.is_positive_at(self, t: Int) -> Bool {
  claim result == (@at(t) > 0)

  @a.mul_int(t).add(@b).mul_int(t).add(@c).sign() > 0
}

// Returns the second at which a curve that bends down is highest, within 0..=horizon.
fn Quadratic.peak(self, horizon: Int) -> Int {
  require horizon >= 0
  proved require @a.value() < 0
  claim 0 <= result <= horizon
  claim result == 0 or @a.value() * (2 * result - 1) + @b.value() >= 0
  claim result == horizon or @a.value() * (2 * result + 1) + @b.value() <= 0

  // This is the vertex, -b / 2a, rounded to the nearest whole number.
  division = @b.sub(@a).div_rem_floor(@a.mul_int(-2)) else panic("a isn't zero")
  vertex = division.quotient
  if vertex.sign() < 0 { return 0 }
  if vertex.compare(Integer.from_int(horizon)) > 0 { return horizon }
  vertex.to_int() else panic("the vertex is within the horizon")
}

// Returns the last second, up to `horizon`, by which the curve hasn't yet been above zero.
pub fn Quadratic.last_before_positive(self, horizon: Int) -> Int {
  require horizon >= 0
  proved require @at(0) <= 0
  claim 0 <= result <= horizon
  claim every t in 0..=result { @at(t) <= 0 }
  claim result == horizon or @at(result + 1) > 0

  // A curve that bends down may cross zero and come back, so the search stops at its peak. Up to
  // `end`, any curve stays above zero once it has crossed.
  end = if @a.sign() < 0 { @peak(horizon) } else { horizon }
  if not @is_positive_at(end) {
    prove every t in 0..=horizon { @at(t) <= 0 } by {
      if t <= end { under_both_ends(self, t, end, end) } else { falls_after(self, end, t) }
    }

    return horizon
  }

  var below = 0, above = end
  while above - below > 1 {
    invariant 0 <= below < above <= end and @at(below) <= 0 < @at(above)

    middle = below + (above - below) / 2
    if @is_positive_at(middle) { above = middle } else { below = middle }
  }

  prove every t in 0..=below { @at(t) <= 0 } by { under_both_ends(self, t, below, end) }
  below
}

// A curve that bends up, or is still rising at `end`, is highest at one end of 0..=last.
proof fn under_both_ends(curve: Quadratic, t: Int, last: Int, end: Int) {
  require 0 <= t <= last <= end
  require curve.a.value() >= 0 or end == 0 or curve.a.value() * (2 * end - 1) + curve.b.value() >= 0
  claim curve.at(t) <= max(curve.at(0), curve.at(last))
}

// A curve that bends down keeps falling once it has begun to.
proof fn falls_after(curve: Quadratic, peak: Int, t: Int) {
  require curve.a.value() < 0, peak < t
  require curve.a.value() * (2 * peak + 1) + curve.b.value() <= 0
  claim curve.at(t) <= curve.at(peak)
}
