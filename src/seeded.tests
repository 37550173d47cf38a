import ./wording

// The model: work out in floats, from the race's own numbers, the time at which a bow arrives.
fn crossing_time(boat: Boat) -> F64 {
  step = 0.000_01
  var time = 0.0, left = F64(boat.start)
  loop {
    middle = time + step / 2.0
    next = boat.speeds.find_where(point => F64(point.at) > middle) else panic("it's in by then")
    (a, b) = (boat.speeds[next - 1], boat.speeds[next])
    speed = F64(a.speed) + F64(b.speed - a.speed) * (middle - F64(a.at)) / F64(b.at - a.at)
    if speed * step >= left { return time + left / speed }
    left -= speed * step
    time += step
  }
}

test "any seed gives a close race, and the same one each time" (
  seed: Int,
  size: FieldSize,
  lesson: Lesson?,
) {
  heat = invent(seed, size, lesson)
  expect heat == invent(seed, size, lesson)
  expect heat.boats.size == size
  expect race.parse(heat.to_file()) == heat

  times = heat.boats.map(boat => crossing_time(boat)).sorted_by(time => time)

  // Two bows that are three columns apart cross less than four columns' time apart.
  expect times[1] - times[0] < 4.0 * F64(heat.camera.column_ms) / 1000.0
  expect times[1] - times[0] < 0.008

  answer = verdict.judge(heat)
  expect answer.finishers()[..2].all(finish => answer.is_settled(finish))
}

test "each lesson has what it's named for" {
  (seed, size) = (each(0..5), FieldSize(each(3, 9)))
  margin = verdict.judge(invent(seed, size, :margin)).finishers()
  expect not margin[0].standing.is_tied

  tie = verdict.judge(invent(seed, size, :tie)).finishers()
  expect tie[1].standing.place == 1

  hidden = verdict.judge(invent(seed, size, :hidden)).finishers()
  expect hidden.any(finish => finish.sight.window.is_hidden())
  expect hidden.any(finish => finish.sight.hidden_by.any(lane => lane < finish.lane))

  paddle = verdict.judge(invent(seed, size, :paddle)).finishers()
  expect paddle[1].standing.place == 2
  expect paddle[1].early_paddle is some(column) and column < paddle[0].standing.column
}

test "any lane can win, and the order in the file gives nothing away" {
  var winners = Set<Int>()
  for seed in 0..40 {
    heat = invent(seed, 6, none)
    expect heat.boats.map(boat => Int(boat.lane)) == [1, 2, 3, 4, 5, 6]
    winners.add(verdict.judge(heat).finishers()[0].lane)
  }

  expect winners.size == 6
}

// Lane 4's raked tip is behind lane 3's blade. Water shows above the blade, at the tip's height,
// just before lane 5 arrives, but nothing of lane 4 shows until 11 ms after.
test "a bow in view isn't settled behind one that has yet to show" {
  heat = invent(1, 9, :hidden)
  expect wording.report(heat, verdict.judge(heat)).contains("6th?   lane 5    2.607 s")
}

// Trainers pass seeds to each other, so a change that breaks this test changes their lessons.
test "a seed keeps its race from one version to the next" {
  heat = invent(7, 3, none)
  expect wording.report(heat, verdict.judge(heat)) == """
    K1 sprint, seed 7
    1st    lane 1    2.067 s  Fen
    2nd    lane 2    2.070 s  Dev
    3rd?   lane 3    2.668 s  Ada
           The bow is hidden behind lane 2, and could have arrived from 2.621 s to 2.684 s.
           The picture alone cannot settle this place.

    """
}
