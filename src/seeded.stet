// Makes up a close race from a seed. Races are proposed at random, and the first one that the judge
// finds close, and hard in the way that's wanted, is kept.
import random { Rng }
import ./kayak
import ./race { Boat, Camera, ColumnMs, Hull, Lane, Nose, Race, RhythmPoint, SpeedPoint }
import ./standings { Standing }
import ./track
import ./verdict { Finish, Outcome, Verdict }

pub type FieldSize = Int where 3 <= it <= 9

pub type Lesson =
  | margin  // the winner leads by a column or a few
  | tie     // first place is tied
  | hidden  // a nearer boat hides a bow
  | paddle  // the runner-up's paddle beats the winner to the line

// The most columns by which the winner may lead.
const max_margin = 3

// `speed` is in millimeters a second.
table BoatClass | title: Str       | hull: Hull                                    | speed: Int         | strokes: Int | column_ms: ColumnMs {
  single        | "K1 sprint"      | Hull {}                                       | 4600               | 115          | 1
  double        | "K2 sprint"      | Hull { length: 6.5, beam: 0.47, paddlers: 2 } | 5200               | 120          | 1
  sea           | "Sea kayak race" | Hull { length: 5, beam: 0.56, height: 0.28, nose: :raked } | 3000  | 80           | 2
  play          | "Playboat dash"  | Hull { length: 1.9, beam: 0.66, height: 0.3, nose: :round } | 2100 | 95           | 2
}

const names: List<Text> = [
  "Ada", "Bo", "Cleo", "Dev", "Eli", "Fen", "Gus", "Hana", "Ines", "Jun", "Kofi", "Lena", "Mika",
  "Noor", "Oskar", "Pia", "Ravi", "Sol",
]

fn pick<T: Copy>(edit rng: Rng, items: [T]) -> T { items[rng.below(items.size)] }

// Times are in milliseconds. Each crew sprints or fades into the line, and some coast after it.
fn entrant(edit rng: Rng, class: BoatClass, lane: Lane, name: Str, arrival: Int) -> Boat {
  coasts = rng.chance(0.3)
  var speeds = List<SpeedPoint>(), rhythm = List<RhythmPoint>()
  for ms in [0, arrival * class.column_ms.units / 10] {
    at = race.Seconds.units(ms)
    speeds.push(SpeedPoint {
      at,
      speed: race.Speed.units(class.speed * rng.between(900, 1100) / 1000),
    })

    rhythm.push(RhythmPoint { at, strokes_per_minute: class.strokes + rng.between(-15, 15) })
  }

  later = speeds[1].at + race.Seconds.units(rng.between(700, 1200))
  percent = if coasts { rng.between(60, 80) } else { rng.between(90, 105) }
  speeds.push(SpeedPoint {
    at: later,
    speed: race.Speed.units(speeds[1].speed.units * percent / 100),
  })

  if coasts {
    rhythm.push(RhythmPoint { at: later, strokes_per_minute: 0 })
  }

  // It starts as far back as it will have traveled by its column, to the millimeter below.
  traveled = track.travel(speeds).total(arrival * class.column_ms.units)
  nose = if class.hull.nose is :plumb {
    pick(edit rng, [Nose.plumb, Nose.raked])
  } else {
    class.hull.nose
  }

  Boat {
    lane,
    name,
    start: race.StartDistance.units(traveled / (track.units_per_meter / 1000)),
    speeds,
    hull: Hull { ..class.hull, nose },
    rhythm,
    phase: race.Phase.units(rng.below(1000)),
  }
}

// Returns the column in which a boat's first paddler is on the line.
fn paddler_column(boat: Boat, camera: Camera) -> Int {
  seat = (kayak.seat_behind_bow(boat.hull, 0) * 1000.0).to_int() else panic("a hull is short")
  set_back = Boat { ..boat, start: boat.start + race.StartDistance.units(seat) }
  track.first_crossing(set_back, camera) else panic("the boat never stops")
}

fn propose(edit rng: Rng, seed: Int, size: FieldSize, lesson: Lesson) -> Race {
  // Only a playboat is short enough for a paddle to reach past its bow.
  class = if lesson is :paddle {
    BoatClass.play
  } else {
    pick(edit rng, [BoatClass.single, BoatClass.single, BoatClass.double, BoatClass.sea])
  }

  height = if lesson is :hidden { rng.between(6, 8) } else { rng.between(9, 13) }
  camera = Camera { column_ms: class.column_ms, seconds: 8, height: race.CameraHeight(height) }

  var lanes = List.filled_by(size, index => Lane(index + 1)), people = copy names[..]
  rng.shuffle(edit lanes)
  rng.shuffle(edit people)

  // Boats are added in finishing order.
  var boats = List<Boat>(), arrival = 10 * rng.between(1800, 2200) / class.column_ms.units
  for index, lane in lanes {
    if index == 1 {
      if lesson is not :tie { arrival += rng.between(1, max_margin) }
    } else if index > 1 {
      arrival += if rng.chance(0.5) { rng.between(1, 5) } else { rng.between(6, 60) }
    }

    // A boat that's half a length down on its nearer neighbor arrives behind that paddler.
    if lesson is :hidden and index == max(2, size / 2) {
      if boats.first_where(boat => boat.lane == lane - 1) is some(neighbor) {
        arrival = max(arrival, paddler_column(neighbor, camera) + rng.between(-20, 10))
      }
    }

    crew = people[2 * index..2 * index + class.hull.paddlers].join(" and ")
    boats.push(entrant(edit rng, class, lane, crew, arrival))
  }

  Race { title: "{class.title}, seed {seed}", camera, boats: boats.sorted_by(boat => boat.lane) }
}

pub fn teaches(answer: Verdict, lesson: Lesson) -> Bool {
  order = answer.finishers()
  [winner, second, ..] = order else return false
  lead = second.standing.column - winner.standing.column
  is_readable = answer.is_settled(winner) and answer.is_settled(second)
  order.size == answer.outcomes.size and is_readable and lead <= max_margin and match lesson {
    :margin => lead > 0
    :tie => lead == 0
    :hidden => order.any(finish => finish.sight.hidden_by.any(lane => lane < finish.lane))
    :paddle => {
      first_sign = winner.early_paddle else winner.standing.column
      lead > 0 and second.early_paddle is some(column) and column < first_sign
    }
  }
}

// Every boat finishes, and a second bow is at most three columns behind the first.
spec fn is_close(places: [Standing?]) -> Bool {
  places.all(entry => entry is not none) and every entry in places {
    if entry is some(boat) {
      places.count(other => other is some(rival) and rival.column <= boat.column + 3) >= 2
    }
  }
}

// A narrow lead in the answer's order is a close race by the standings. The prover's own search for
// this is too long to rely on.
proof fn narrow_lead_is_close(places: [Standing?], outcomes: [Outcome], order: [Finish]) {
  require places.size == outcomes.size
    and every i in 0..places.size { outcomes[i].finish()?.standing == places[i] }
  require is_permutation(order, outcomes.filter_map(outcome => outcome.finish()))
  require order.size == outcomes.size and order.size >= 2
  require every finish in order { order[0].standing.column <= finish.standing.column }
  require order[1].standing.column <= order[0].standing.column + 3
  claim is_close(places)

  none_is_dropped(outcomes)
  prove every i in 0..places.size {
    if places[i] is some(boat) {
      places.count(other => other is some(rival) and rival.column <= boat.column + 3) >= 2
    }
  } by {
    if places[i] is some(boat) {
      // The first two in the order are both within that limit.
      prove order.count(finish => finish.standing.column <= boat.column + 3) >= 2
      same_count(places, outcomes, boat.column + 3)
    }
  }
}

proof fn none_is_dropped(outcomes: [Outcome]) {
  spec kept = outcomes.filter_map(outcome => outcome.finish()).size
  claim kept <= outcomes.size
  claim if kept == outcomes.size {
    every i in 0..outcomes.size { outcomes[i] is :finisher(_) }
  }

  if outcomes.size > 0 { none_is_dropped(outcomes[..outcomes.size - 1]) }
}

proof fn same_count(places: [Standing?], outcomes: [Outcome], limit: Int) {
  require places.size == outcomes.size
    and every i in 0..places.size { outcomes[i].finish()?.standing == places[i] }
  claim places.count(other => other is some(rival) and rival.column <= limit)
    == outcomes
      .filter_map(outcome => outcome.finish())
      .count(finish => finish.standing.column <= limit)

  if places.size > 0 {
    same_count(places[..places.size - 1], outcomes[..places.size - 1], limit)
  }
}

// It uses no clock and no outside randomness, so a seed can only give one race.
pub fn invent(seed: Int, size: FieldSize, wanted: Lesson?) -> Race uses nothing {
  claim is_close(standings.of_race(result))

  var rng = random.new(seed)

  // This is drawn either way, so that asking for a seed's own lesson gives the same race.
  drawn = pick(edit rng, Lesson.all)
  lesson = wanted else drawn
  loop {
    heat = propose(edit rng, seed, size, lesson)
    answer = verdict.judge(heat) catch _ { panic("a proposed race always fits in a picture") }
    if teaches(answer, lesson) {
      proof narrow_lead_is_close(standings.of_race(heat), answer.outcomes, answer.finishers())
      return heat
    }
  }
}
