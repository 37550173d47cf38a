// A rate that changes over time, such as a speed or a stroke rate, and what it adds up to. It's all
// in whole numbers, so that a bow exactly on the line is never rounded to one side of it.

pub const ticks_per_second = 10_000

pub data Point { tick: Int, rate: Int }

pub spec data Fraction { numerator: Int, denominator: Int }

pub spec fn is_in_order(points: [Point]) -> Bool {
  points.size > 0 and points[0].tick >= 0 and every j in 0..points.size {
    every i in 0..j { points[i].tick < points[j].tick }
  }
}

// Twice the area under the rate's graph up to the last point: a rectangle up to the first one, and
// then a trapezoid for each pair.
spec fn double_area(points: [Point]) -> Int {
  to = points.last() else return 0
  if points.size == 1 { return 2 * to.rate * to.tick }
  from = points[points.size - 2]
  double_area(points[..points.size - 1]) + (from.rate + to.rate) * (to.tick - from.tick)
}

// The area under the rate's graph from tick 0 to this one, with nothing rounded.
pub spec fn area(points: [Point], tick: Int) -> Fraction {
  claim result.denominator > 0

  passed = points.find_where(point => point.tick > tick) else points.size
  if passed == 0 {
    return Fraction { numerator: (points.first()?.rate else 0) * tick, denominator: 1 }
  }

  from = points[passed - 1]
  so_far = double_area(points[..passed])
  to = points.get(passed)
    else return Fraction { numerator: so_far + 2 * from.rate * (tick - from.tick), denominator: 2 }

  // The last trapezoid ends at the rate of this moment, which is `weighted / span`.
  span = to.tick - from.tick
  weighted = from.rate * (to.tick - tick) + to.rate * (tick - from.tick)
  Fraction {
    numerator: so_far * span + (from.rate * span + weighted) * (tick - from.tick),
    denominator: 2 * span,
  }
}

pub spec fn Fraction.rounds_down_to(self, whole: Int) -> Bool {
  whole * @denominator <= @numerator < (whole + 1) * @denominator
}

// From `start`, the rate changes evenly by `change` every `duration` ticks.
data Leg { start: Int, rate: Int, change: Int, duration: Int, double_total_before: Int }

spec fn Leg.double_area(self, tick: Int) -> Fraction {
  elapsed = tick - @start
  Fraction {
    numerator: (@double_total_before + 2 * @rate * elapsed) * @duration
      + @change * elapsed * elapsed,
    denominator: @duration,
  }
}

// Totals are kept doubled, which makes them whole numbers at each leg's end.
fn Leg.double_total(self, tick: Int) -> Int {
  claim if @duration > 0 { @double_area(tick).rounds_down_to(result) }

  elapsed = tick - @start
  gained = (@change * elapsed).mul_div(elapsed, @duration, :floor)
    else panic("a race's ranges keep this small")
  @double_total_before + 2 * @rate * elapsed + gained
}

// Whether this is the leg that leads up to a point, or on from the last if `next` is past the end.
spec fn Leg.leads_to(self, points: [Point], next: Int) -> Bool {
  0 <= next <= points.size
    and points.size > 0
    and @start == (if next == 0 { 0 } else { points[next - 1].tick })
    and @rate == points[max(next - 1, 0)].rate
    and @double_total_before == double_area(points[..next])
    and if next < points.size {
      @change == points[next].rate - @rate and @duration == points[next].tick - @start
    } else {
      @change == 0 and @duration == 1
    }
}

// No leg leads up to a point at tick 0.
spec fn skipped(points: [Point]) -> Int {
  if points.first()?.tick == 0 { 1 } else { 0 }
}

pub type Ramp { legs: List<Leg>, pub readonly points: ProofOnly<List<Point>> }
  claim is_in_order(@points)
  claim @legs.size == @points.size + 1 - skipped(@points)
  claim every i, leg in @legs { leg.leads_to(@points, i + skipped(@points)) }

// The rate moves evenly from each point to the next, and is steady before the first point and after
// the last.
pub fn Ramp.new(points: [Point]) -> Ramp {
  require points.size > 0
  proved require is_in_order(points)
  claim result.points == points

  var legs = List<Leg>(), from = Point { tick: 0, rate: points[0].rate }, double_total_before = 0
  for at, to in points {
    invariant from.tick == if at == 0 { 0 } else { points[at - 1].tick }
    invariant from.rate == points[max(at - 1, 0)].rate
    invariant double_total_before == double_area(points[..at])
    invariant legs.size == if at == 0 { 0 } else { at - skipped(points) }
    invariant every i, leg in legs { leg.leads_to(points, i + skipped(points)) }

    duration = to.tick - from.tick
    if duration > 0 {
      change = to.rate - from.rate
      legs.push(Leg { start: from.tick, rate: from.rate, change, duration, double_total_before })
      double_total_before += (from.rate + to.rate) * duration
    }

    from = to
  }

  legs.push(Leg { start: from.tick, rate: from.rate, change: 0, duration: 1, double_total_before })
  Ramp { legs, points: proof_only(points) }
}

// Returns the rate times the ticks, added up from tick 0 and rounded down.
pub fn Ramp.total(self, tick: Int) -> Int {
  require tick >= 0
  claim area(@points, tick).rounds_down_to(result)

  started = @legs.partition_point(leg => leg.start <= tick)
  double = @legs[started - 1].double_total(tick)
  proof leg_has_the_area(@legs[started - 1], @points, started - 1 + skipped(@points), tick, double)
  double.floor_div(2)
}

// Rounding a leg's doubled total down, and then its half, is the same as rounding the area once.
proof fn leg_has_the_area(leg: Leg, points: [Point], next: Int, tick: Int, double: Int) {
  require leg.leads_to(points, next) and leg.duration > 0
  require (points.find_where(point => point.tick > tick) else points.size) == next
  require leg.double_area(tick).rounds_down_to(double)
  claim area(points, tick).rounds_down_to(double.floor_div(2))

  exact = area(points, tick)
  doubled = leg.double_area(tick)
  if next == 0 {
    prove double == 2 * exact.numerator
  } else {
    prove exact.numerator == doubled.numerator and exact.denominator == 2 * doubled.denominator
    half_rounds_down(doubled, double)
  }
}

proof fn half_rounds_down(exact: Fraction, whole: Int) {
  require exact.denominator > 0 and exact.rounds_down_to(whole)
  claim Fraction { ..exact, denominator: 2 * exact.denominator }.rounds_down_to(whole.floor_div(2))
}

// A rate that stays between two others adds up to something between their totals.
pub proof fn area_is_within(points: [Point], tick: Int, low: Int, high: Int) {
  require is_in_order(points) and tick >= 0
  require every point in points { low <= point.rate <= high }

  spec exact = area(points, tick)
  claim low * tick * exact.denominator <= exact.numerator <= high * tick * exact.denominator

  passed = points.find_where(point => point.tick > tick) else points.size
  if passed > 0 {
    double_area_is_within(points[..passed], low, high)
    if passed < points.size {
      (from, to) = (points[passed - 1], points[passed])
      span = to.tick - from.tick
      elapsed = tick - from.tick
      weighted = from.rate * (to.tick - tick) + to.rate * elapsed
      prove 2 * low * span <= from.rate * span + weighted <= 2 * high * span
      prove 2 * low * span * elapsed
        <= (from.rate * span + weighted) * elapsed
        <= 2 * high * span * elapsed
    }
  }
}

proof fn double_area_is_within(points: [Point], low: Int, high: Int) {
  require is_in_order(points)
  require every point in points { low <= point.rate <= high }

  spec end = points[points.size - 1].tick
  claim 2 * low * end <= double_area(points) <= 2 * high * end

  if points.size > 1 { double_area_is_within(points[..points.size - 1], low, high) }
}
