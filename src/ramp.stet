// A rate that changes over time, such as a speed or a stroke rate, and what it adds up to. It's all
// in whole numbers, so that a bow exactly on the line is never rounded to one side of it.

pub const ticks_per_second = 10_000

pub data Point { tick: Int, rate: Int }

// From `start`, the rate changes evenly by `change` every `duration` ticks.
data Leg { start: Int, rate: Int, change: Int, duration: Int, double_total_before: Int }

// Totals are kept doubled, which makes them whole numbers at each leg's end.
fn Leg.double_total(self, tick: Int) -> Int {
  elapsed = tick - @start
  gained = (@change * elapsed).mul_div(elapsed, @duration, :floor)
    else panic("a race's ranges keep this small")
  @double_total_before + 2 * @rate * elapsed + gained
}

pub type Ramp { legs: List<Leg> }

// The rate moves evenly from each point to the next, and is steady before the first point and after
// the last.
pub fn Ramp.new(points: [Point]) -> Ramp {
  require points.size > 0

  var legs = List<Leg>(), from = Point { tick: 0, rate: points[0].rate }, double_total_before = 0
  for to in points {
    duration = to.tick - from.tick
    if duration > 0 {
      change = to.rate - from.rate
      legs.push(Leg { start: from.tick, rate: from.rate, change, duration, double_total_before })
      double_total_before += (from.rate + to.rate) * duration
    }

    from = to
  }

  legs.push(Leg { start: from.tick, rate: from.rate, change: 0, duration: 1, double_total_before })
  Ramp { legs }
}

// Returns the rate times the ticks, added up from tick 0 and rounded down.
pub fn Ramp.total(self, tick: Int) -> Int {
  require tick >= 0

  started = @legs.partition_point(leg => leg.start <= tick)
  @legs[started - 1].double_total(tick).floor_div(2)
}
