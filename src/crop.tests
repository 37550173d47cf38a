import ./race { Boat, Camera, Hull, Race, SpeedPoint }
import ./samples { low_camera, race_of, steady, stopping, tall }
import ./verdict

fn crops_of(heat: Race) -> List<Crop> { of_boats(Scene(heat), verdict.judge(heat).film) }

fn spans(heat: Race) -> List<(Int, Int)> {
  crops_of(heat).map(crop => (crop.columns.first, crop.columns.last))
}

test "each boat has a close-up near its bow, in lane order" {
  heat = race_of([steady(5, 5.02), steady(1, 6), steady(3, 5.5)])
  expect crops_of(heat).map(crop => crop.lane) == [1, 3, 5]
  expect spans(heat) == [(1130, 1229), (1030, 1129), (930, 1029)]
}

// These arrive in columns 1009 to 1012, on either side of a block's edge.
test "a close finish has the same close-ups whoever wins, or if it's tied" {
  other = race.StartDistance.units(5045 + 5 * each(0..=3))
  (a, b) = each((1, 4), (4, 1))
  expect spans(race_of([steady(a, 5.045), steady(b, other)])) == [(930, 1029), (930, 1029)]
}

test "a chain of close boats shares columns that hold them all" {
  sightings = [1030, 1009, 1019, 1040, 1029, 1051]
  film = Film { first: 0, last: 2000 }
  expect columns(film, sightings, sightings[each(0..5)]) == Span { first: 930, last: 1059 }
  expect columns(film, sightings, 1051) == Span { first: 980, last: 1079 }
}

test "a close-up stays inside the photo" {
  expect columns(Film { first: 0, last: 500 }, [3], 3) == Span { first: 0, last: 99 }
  expect columns(Film { first: 0, last: 503 }, [503], 503) == Span { first: 404, last: 503 }
  expect columns(Film { first: 0, last: 10 }, [1, 2], 2) == Span { first: 0, last: 10 }
}

test "a close-up has every row that the hull fills" (camera: Camera, lane: Lane, hull: Hull) {
  boats: List<Boat> = [Boat { ..steady(lane, 0.1), hull }]
  world = Scene(race_of(boats, Camera { ..camera, column_ms: 20 }))
  (top, count) = rows(world, world.kayaks[0])
  expect count >= 38 and 0 <= top and top + count <= camera.rows
  for column in [1, 2, 5, 10, 25, 75] {
    slice = world.kayaks[0].hull_slice(column) else continue
    for row in 0..camera.rows {
      if world.rays(row).any(ray => slice.hit(ray) is not none) { expect top <= row < top + count }
    }
  }
}

fn with_speeds(
  lane: Lane,
  start: race.StartDistance,
  points: [(race.Seconds, race.Speed)],
) -> Boat {
  Boat { lane, start, speeds: points.map(((at, speed)) => SpeedPoint { at, speed }) }
}

// Lane 1's tall hull hides lane 2's, in two races that differ only in what can't be seen.
fn expect_same_crops(cover: Boat, one: Boat, other: Boat) {
  camera = Camera { ..low_camera, column_ms: 5, seconds: 3 }
  heats = [one, other].map(boat => race_of([tall(cover), boat], camera))
  answers = heats.map(verdict.judge)
  expect answers[0].outcomes[1].finish()?.standing != answers[1].outcomes[1].finish()?.standing
  expect answers[0].film == answers[1].film
  expect crops_of(heats[0]) == crops_of(heats[1])
}

test "a boat that stops out of sight has the same close-up whether it finished or not" {
  expect_same_crops(stopping(1, 2), stopping(2, 4.01), stopping(2, 3.99))
}

// One crosses and then waits, and the other waits and then crosses. They come into view alike.
test "a hidden bow has the same close-up whenever it arrived" {
  early = with_speeds(2, 2.5, [(0.6, 4), (0.7, 0), (1.2, 0), (1.3, 4)])
  late = with_speeds(2, 2.5, [(0.5, 4), (0.6, 0), (1.1, 0), (1.2, 4)])
  expect_same_crops(steady(1, 2), early, late)
}
