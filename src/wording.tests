import random
import ./film { Film }
import ./race { Boat, Hull, RhythmPoint, SpeedPoint }
import ./samples { race_of, steady, stopping, tall }
import ./strip

fn answer_to(heat: Race) -> Text { report(heat, verdict.judge(heat)) }

test "ties, and a boat that doesn't finish" {
  boats: List<Boat> = [steady(4, 5), steady(2, 99), steady(1, 5), steady(3, 5), steady(5, 5.001)]
  expect answer_to(race_of(boats)) == """
    Photo finish
    =1st   lane 1    1.000 s
           Tied with lanes 3 and 4, in the same column.
    =1st   lane 3    1.000 s
           Tied with lanes 1 and 4, in the same column.
    =1st   lane 4    1.000 s
           Tied with lanes 1 and 3, in the same column.
    4th    lane 5    1.001 s
    DNF    lane 2
           The bow doesn't reach the line by the camera's last column, at 5.000 s.

    """
}

// The nearer paddler is 0.3 m thick, and so takes about 60 ms to pass.
test "a hidden bow, and a bow in view that it leaves in doubt" {
  boats: List<Boat> = [steady(1, 2.32), Boat { ..steady(2, 5), name: "Bo" }, steady(6, 5.01)]
  expect answer_to(race_of(boats, Camera { height: 6, rows: 400, seconds: 5 })) == """
    Photo finish
    1st    lane 1    0.464 s
    2nd?   lane 2    1.000 s  Bo
           The bow is hidden behind lane 1, and could have arrived from 0.967 s to 1.026 s.
           The picture alone cannot settle this place.
    3rd?   lane 6    1.002 s
           The bow is in view, but can't be put before or after what's hidden in lane 2.
           The picture alone cannot settle this place.

    """
}

test "a bow that's still hidden when the camera stops has no latest time" {
  near = tall(steady(1, 4), height: 0.4)
  heat = race_of([near, steady(2, 5)], Camera { ..samples.low_camera, seconds: 1 })
  expect answer_to(heat).contains("could have arrived from 0.800 s on.")
}

test "a paddle that hides its own bow is named" {
  var hidden = 0
  for phase in 0..100 {
    short = Boat {
      ..steady(1, 2, speed: 2),
      hull: Hull { length: 1.5, nose: :round },
      phase: race.Phase.units(10 * phase),
    }

    answer = answer_to(race_of([short], Camera { height: 20, rows: 200, seconds: 2 }))
    expect answer.contains("hidden behind its own paddle") == answer.contains(cannot_settle)
    if answer.contains(cannot_settle) { hidden += 1 }
  }

  expect hidden > 0
}

test "a paddle that rests on the line isn't timed by the edge of the picture" {
  waiting = Boat {
    lane: 1,
    start: 0.1,
    speeds: [SpeedPoint { at: 2, speed: 0 }, SpeedPoint { at: 2.5, speed: 3 }],
    hull: Hull { length: 1.5 },
    rhythm: [RhythmPoint { at: 0, strokes_per_minute: 0 }],
    phase: 0.07,
  }

  expect answer_to(race_of([waiting])) == """
    Photo finish
    1st    lane 1    2.183 s
           Its paddle is on the line as the picture starts, which doesn't count.

    """
}

test "a paddle that reaches the line before its bow is timed" {
  // With the paddle held still, its blade's tip is 0.54 m ahead of the bow.
  rhythm = [RhythmPoint { at: 0, strokes_per_minute: 0 }]
  short = Boat {
    ..steady(1, 2, speed: 2),
    hull: Hull { length: 1.5 },
    rhythm: copy rhythm[..],
    phase: 0.07,
  }

  expect answer_to(race_of([short]))
    .contains("Its paddle reached the line at 0.730 s, which doesn't count.")
}

// The last column is at 0.99 s, and lane 2 reaches the line at 0.996 s.
test "a bow that arrives after the last column isn't said to have missed the camera's whole run" {
  heat = race_of([steady(1, 2), steady(2, 4.98)], Camera { column_ms: 15, seconds: 1, rows: 200 })
  expect answer_to(heat).ends_with("""
    DNF    lane 2
           The bow doesn't reach the line by the camera's last column, at 0.990 s.

    """)
}

type Spare = Int where 0 <= it <= 200  // millimeters

test "a DNF's bow really is short of the line at the time that its remark names" (
  camera: Camera,
  spare: Spare,
) {
  // At 5 m/s, it starts just near enough to arrive within the camera's seconds.
  seconds = max(min(camera.seconds, 3), 0.1)
  boat = steady(1, race.StartDistance.units(5 * seconds.units - spare))
  brief = Camera { ..camera, seconds }
  if track.first_crossing(boat, brief) is not none { return }

  [named] = unfinished_remark(brief).words().filter_map(word => word.to_float())
    else panic("it names one time")
  expect 5.0 * named < F64(boat.start)
}

fn from_the_water(take boats: List<Boat>, seconds: race.Seconds = 3) -> Text {
  answer_to(race_of(boats, Camera { column_ms: 5, seconds, height: 0.5 }))
}

// These two races have the same photo.
test "a boat that stops out of sight is in doubt, whether it's just short or just over" {
  expect from_the_water([tall(stopping(1, 2)), stopping(2, 4.01)]) == """
    Photo finish
    1st?   lane 1    0.500 s
           The bow is in view, but can't be put before or after what's hidden in lane 2.
           The picture alone cannot settle this place.
    DNF?   lane 2
           The bow doesn't reach the line by the camera's last column, at 3.000 s.
           Its spot is hidden behind lane 1, so the picture can't rule out an arrival from 0.500 s on.
           The picture alone cannot settle this place.

    """
  expect from_the_water([tall(stopping(1, 2)), stopping(2, 3.99)]) == """
    Photo finish
    1st?   lane 1    0.500 s
           The bow is in view, but can't be put before or after what's hidden in lane 2.
           The picture alone cannot settle this place.
    2nd?   lane 2    1.430 s
           The bow is hidden behind lane 1, and could have arrived from 0.500 s on.
           The picture alone cannot settle this place.

    """
}

test "unseen DNFs are listed by lane, and cast no doubt on a boat that's home before the cover" {
  cleo = Boat { ..stopping(3, 4.5), name: "Cleo" }
  expect from_the_water([tall(stopping(1, 2)), cleo, stopping(2, 4.01), steady(4, 2.45)]) == """
    Photo finish
    1st    lane 4    0.490 s
    2nd?   lane 1    0.500 s
           The bow is in view, but can't be put before or after what's hidden in lanes 2 and 3.
           The picture alone cannot settle this place.
    DNF?   lane 2
           The bow doesn't reach the line by the camera's last column, at 3.000 s.
           Its spot is hidden behind lane 1, so the picture can't rule out an arrival from 0.500 s on.
           The picture alone cannot settle this place.
    DNF?   lane 3             Cleo
           The bow doesn't reach the line by the camera's last column, at 3.000 s.
           Its spot is hidden behind lane 1, so the picture can't rule out an arrival from 0.500 s on.
           The picture alone cannot settle this place.

    """
}

test "a DNF is in doubt if the camera stops while a nearer boat is passing" {
  expect from_the_water([tall(steady(1, 2)), steady(2, 6)], seconds: 1) == """
    Photo finish
    1st?   lane 1    0.400 s
           The bow is in view, but can't be put before or after what's hidden in lane 2.
           The picture alone cannot settle this place.
    DNF?   lane 2
           The bow doesn't reach the line by the camera's last column, at 1.000 s.
           Its spot is hidden behind lane 1, so the picture can't rule out an arrival from 0.400 s on.
           The picture alone cannot settle this place.

    """
}

test "a DNF is sure if the cover has gone by, or if nothing is nearer" {
  expect from_the_water([tall(steady(1, 2)), stopping(2, 4.01)]) == """
    Photo finish
    1st    lane 1    0.400 s
    DNF    lane 2
           The bow doesn't reach the line by the camera's last column, at 3.000 s.

    """
  expect from_the_water([tall(stopping(2, 2)), stopping(1, 4.01)]) == """
    Photo finish
    1st    lane 2    0.500 s
    DNF    lane 1
           The bow doesn't reach the line by the camera's last column, at 3.000 s.

    """
}

fn mark_of(lane: Lane, answer: Str) -> Text {
  heading = answer.lines().first_where(line => line.words().get(2) == "{lane}")
  copy heading?.words().first() else panic("every lane is listed")
}

fn look_alike(a: Race, b: Race, photo: Film) -> Bool {
  (of_a, of_b) = (strip.develop(Scene(a), photo), strip.develop(Scene(b), photo))
  every x in 0..photo.width() {
    every row in 0..of_a.rows { of_a.pixel(x, row) == of_b.pixel(x, row) }
  }
}

// Lane 3 stops a millimeter short of the line in one race, and right on it in the other. This goes
// by the developed pixels alone, and a seed spreads the boats out.
test "a picture that ends the same whether or not a boat arrives settles nothing by it" (
  seed: Int,
) {
  var rng = random.new(seed), others = List<Boat>()
  for lane in [1, 2, 4] {
    start = race.StartDistance.units(rng.between(500, if lane == 4 { 9000 } else { 3900 }))
    boat = if lane != 4 and rng.chance(0.7) { stopping(lane, start) } else { steady(lane, start) }
    others.push(tall(boat, race.DeckHeight.units(rng.between(150, 500))))
  }

  hull = Hull { nose: rng.choice(race.Nose.all) else panic("there's a choice") }
  height = race.CameraHeight.units(rng.between(500, 2000))
  camera = Camera { column_ms: 20, seconds: 2, height, rows: 200 }
  short = race_of(others + [Boat { ..stopping(3, 4.001), hull }], camera)
  home = race_of(others + [Boat { ..stopping(3, 4), hull }], camera)
  last = verdict.judge(short).film.last
  if not look_alike(short, home, Film { first: last, last }) { return }

  (if_short, if_home) = (answer_to(short), answer_to(home))
  expect mark_of(3, if_short) == "DNF?"

  // It stops in column 75. If it shows before the cover begins, the photos tell the races apart.
  if not look_alike(short, home, Film { first: 75, last }) { return }

  for boat in others {
    mark = mark_of(boat.lane, if_short)
    expect mark.ends_with("?") or mark == mark_of(boat.lane, if_home).trim_suffix("?")
  }
}
