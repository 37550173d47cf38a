type Gap = Int where 1 <= it <= 6
type Rate = Int where -20_000 <= it <= 20_000

test "a total is what the rate adds up to, one tick at a time" (
  first_tick: Gap?,
  first_rate: Rate,
  changes: List<(Gap, Rate)>,
) {
  // Rates are kept in sixtieths, which every gap divides.
  var tick = first_tick else 0, rate: Int = first_rate
  var points: List<Point> = [Point { tick, rate }], sixtieths = List.filled(tick + 1, 60 * rate)
  for (gap, next) in changes {
    for step in 1..=gap {
      sixtieths.push(60 * rate + (next - rate) * step * (60 / gap))
    }

    tick += gap
    rate = next
    points.push(Point { tick, rate })
  }

  sixtieths.grow_by(5, 60 * rate)
  ramp = Ramp(points)
  var sum = 0
  for now, sixtieth in sixtieths {
    if now > 0 { sum += sixtieths[now - 1] + sixtieth }
    expect ramp.total(now) == sum.floor_div(120)
  }
}

test "an hour at the extremes of speed doesn't overflow" {
  hour = 3600 * ticks_per_second
  ramp = Ramp([Point { tick: 0, rate: 20_000 }, Point { tick: hour, rate: -20_000 }])
  expect ramp.total(hour / 2) == 20_000 * hour / 4
  expect ramp.total(hour - 1) == 19_999
  expect ramp.total(hour) == 0
}
