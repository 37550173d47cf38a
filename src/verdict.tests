import random
import ./race { Boat, Camera, Hull, Rhythm, RhythmPoint, SpeedPoint }
import ./samples { low_camera, pixels_of, race_of, steady, tall }

fn summary(heat: Race) -> Text {
  verdict = judge(heat)
  verdict.finishers()
    .map(finish => {
      "{finish.standing.place}:{finish.lane}{if verdict.is_settled(finish) { "" } else { "?" }}"
    })
    .join(" ")
}

// Lane 1's paddler is on the line as lane 2 arrives, in column 1000.
fn with_hidden_bow(third: Boat) -> Race {
  race_of([steady(1, 2.32), steady(2, 5), third], Camera { height: 6, rows: 400, seconds: 5 })
}

test "a hidden bow keeps its true place, which the picture can't settle" {
  expect summary(with_hidden_bow(steady(6, 6))) == "1:1 2:2? 3:6"
}

test "a bow in plain view is unsettled if a hidden one may be on either side of it" {
  expect summary(with_hidden_bow(steady(6, 5.01))) == "1:1 2:2? 3:6?"
  expect summary(with_hidden_bow(steady(6, 5))) == "1:1 2:2? 2:6?"
  expect summary(with_hidden_bow(steady(6, 4.99))) == "1:1 2:6? 3:2?"
}

// Out to 3.4 m, back to 1.2 m, and on again.
const backs_up: race.Speeds = [
  SpeedPoint { at: 0.8, speed: 4 },
  SpeedPoint { at: 1, speed: -4 },
  SpeedPoint { at: 1.5, speed: -4 },
  SpeedPoint { at: 1.7, speed: 5 },
]

// It waits 2.75 m on, from 0.6 s to 2.5 s.
const pauses: race.Speeds = [
  SpeedPoint { at: 0.5, speed: 5 },
  SpeedPoint { at: 0.6, speed: 0 },
  SpeedPoint { at: 2.5, speed: 0 },
  SpeedPoint { at: 2.6, speed: 5 },
]

// In the picture, lane 3 arrives at 1.7 s and lane 2 at 2.08 s, both in open water.
test "a bow that crosses and backs out unseen leaves the boats that seem to beat it unsettled" {
  unseen = Boat { lane: 2, start: 3.2, speeds: backs_up }
  heat = race_of([tall(steady(1, 2)), unseen, steady(3, 8.5), steady(4, 18)], low_camera)
  expect summary(heat) == "1:1? 2:2? 3:3? 4:4"
}

// Lane 1's paddler waits on the line, right in front of the camera.
test "a boat that passes wholly unseen leaves every later place unsettled" {
  waiting = tall(Boat { lane: 1, start: 0.1, speeds: pauses })
  heat = race_of([waiting, steady(2, 5), steady(3, 20)], Camera { ..low_camera, distance: 2 })
  expect summary(heat) == "1:1? 2:2? 3:3?"
}

// Returns the column in which each lane's boat first shows, leaving out its paddle.
fn first_sightings(world: Scene, photo: Film) -> Map<Lane, Int> {
  var sightings = Map<Lane, Int>()
  for column in photo.first..=photo.last {
    view = world.view(column)
    for row in 0..world.camera.rows {
      for ray in world.rays(row) {
        seen = view.cast(ray) else continue
        if not seen.part.is_paddle() { _ = sightings.get_or_insert(seen.lane, column) }
      }
    }
  }

  sightings
}

// It covers 5 m, then carries on, waits or backs up for a second, and then goes ahead again.
fn wanderer(edit rng: random.Rng, lane: Lane) -> Boat {
  between = race.Speed(rng.choice([-10, -5, 0, 5, 5]) else panic("there's a choice"))
  Boat {
    lane,
    start: race.StartDistance.units(rng.between(1500 * lane, 1500 * lane + 2500)),
    speeds: [
      SpeedPoint { at: 1, speed: 5 },
      SpeedPoint { at: 1.1, speed: between },
      SpeedPoint { at: 2, speed: between },
      SpeedPoint { at: 2.1, speed: 5 },
    ],
    // Nearer decks tend to be higher, so that they hide more.
    hull: Hull { height: race.DeckHeight.units(rng.between(150, 200) + 300 / lane) },
    phase: race.Phase.units(rng.below(1000)),
  }
}

// Generated numbers lean toward their ends, so a seed spreads the boats out.
test "a trainee who goes by what the picture shows gets every settled place right" (seed: Int) {
  var rng = random.new(seed), boats = List<Boat>()
  for lane in 1..=3 { boats.push(wanderer(edit rng, lane)) }
  boats.push(steady(4, race.StartDistance(rng.between(5, 20))))
  heat = race_of(boats, Camera {
    column_ms: 20,
    seconds: 6,
    distance: race.CameraDistance(rng.between(2, 40)),
    height: race.CameraHeight.units(rng.between(500, 800)),
    rows: 200,
  })

  answer = judge(heat)
  sightings = first_sightings(Scene(heat), answer.film)
  for finish in answer.finishers().filter(finish => answer.is_settled(finish)) {
    column = finish.standing.column
    expect sightings.get(finish.lane) == column
    expect finish.standing.place == 1 + sightings.count((_, other) => other < column)
    expect finish.standing.is_tied == (sightings.count((_, other) => other == column) > 1)
  }
}

test "a tie in plain view is settled" {
  expect summary(race_of([steady(3, 5), steady(1, 4.996), steady(2, 5.001)])) == "1:1 1:3 3:2"
}

test "a paddle that's first over the line wins nothing" {
  short = Boat { ..steady(1, 2.002, speed: 2), hull: Hull { length: 1.8 }, phase: 0.2 }
  heat = race_of([short, steady(4, 5)])
  expect summary(heat) == "1:4 2:1"
  expect judge(heat)
      .finishers()
      .map(finish => finish.early_paddle is some(column) and column < 1000)
    == [false, true]
}

// Whether a whole pixel of this column is of the second boat, going by the developed pixels alone.
// It is if it goes when the boat does, and stays when the rival goes and the water ripples. At 2
// m/s and a pair of strokes a second or none, a boat that starts 2 m back does just the same a
// second on.
fn fills_a_pixel(rival: Boat, boat: Boat, camera: Camera, column: Int) -> Bool {
  photo = pixels_of(race_of([rival, boat], camera), column)
  without = pixels_of(race_of([rival, Boat { ..boat, start: 999 }], camera), column)
  var rows = List.filled_by(camera.rows, row => row).filter(row => photo[row] != without[row])
  for seconds in 0..40 {
    if rows.is_empty() { return false }

    late = Boat { ..boat, start: boat.start + race.StartDistance.units(2000 * seconds + 2000) }
    alone = race_of([Boat { ..rival, start: 999 }, late], camera)
    again = pixels_of(alone, column + (seconds + 1) * 10_000 / camera.column_ms.units)
    rows.retain(row => again[row] == photo[row])
  }

  not rows.is_empty()
}

// Nothing but its paddle can be ahead of this bow. Lane 1's paddler is often in front of it, and
// the camera is too high to see the sky, which doesn't ripple.
test "a paddle's time is the first column before its bow's with a whole pixel of it" {
  var rng = random.new(each(0..200))
  rival = steady(1, race.StartDistance.units(rng.between(100, 1500)), speed: 2)
  boat = Boat {
    ..steady(2, race.StartDistance.units(rng.between(2400, 3400)), speed: 2),
    hull: Hull { length: race.HullLength.units(rng.between(1600, 2200)) },
    rhythm: [RhythmPoint { at: 0, strokes_per_minute: if rng.chance(0.3) { 0 } else { 120 } }],
    phase: race.Phase.units(rng.below(1000)),
  }

  height = race.CameraHeight(rng.between(3, 12))
  camera = Camera { column_ms: 10, seconds: 2, height, rows: rng.between(100, 300) }
  answer = judge(race_of([rival, boat], camera))
  finish = answer.outcomes[1].finish() else panic("it finishes")
  before = List.filled_by(finish.standing.column, column => column)[answer.film.first..]
  expect finish.early_paddle
    == before.first_where(column => fills_a_pixel(rival, boat, camera, column))
}

test "no rhythm changes a place" (rhythm: Rhythm, phase: race.Phase) {
  short = Boat { ..steady(1, 2.002, speed: 2), hull: Hull { length: 1.5 }, rhythm, phase }
  outcomes = judge(race_of([short, steady(2, 5)])).outcomes
  expect outcomes.map(outcome => outcome.finish()?.standing.place) == [2, 1]
}

test "any race is judged, or refused for a reason" (boats: List<Boat>, camera: Camera) {
  var field: List<Boat> = [steady(1, 1)]
  for boat in boats.first_items(3) { field.push(Boat { ..boat, lane: field.size + 1 }) }
  short_run = Camera { ..camera, seconds: min(camera.seconds, 2) }
  verdict = judge(race_of(field, short_run)) catch _ { return }
  expect verdict.outcomes.size == field.size
}
