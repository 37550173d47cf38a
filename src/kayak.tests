import ./race { RhythmPoint, SpeedPoint }

const boat = Boat { lane: 1, start: 4, speeds: [SpeedPoint { at: 0, speed: 4 }] }

fn columns_with(entry: Boat, is_wanted: fn(Part) -> Bool) -> List<Int> {
  kayak = Kayak(entry, Camera {}, 10.0)
  var columns = List<Int>()
  for column in 0..5000 {
    if kayak.parts_on_line(column).any(is_wanted) { columns.push(column) }
  }

  columns
}

test "a boat at half the speed is on the line for twice as long" {
  fast = columns_with(boat, part => part.material is :hull)
  expect (fast.first(), fast.last()) == (1000, 2300)

  slow_boat = Boat { ..boat, speeds: [SpeedPoint { at: 0, speed: 2 }] }
  slow = columns_with(slow_boat, part => part.material is :hull)
  expect (slow.first(), slow.last()) == (2000, 4600)
}

test "a short boat's paddle can reach the line before its bow" {
  short = Boat { ..boat, hull: Hull { length: 1.8 }, phase: 0.2 }
  expect columns_with(short, part => part.is_paddle())[0] < 1000
  expect columns_with(boat, part => part.is_paddle())[0] > 1000
}

test "each paddler passes the line in turn" {
  four = Boat { ..boat, hull: Hull { length: 11, paddlers: 4 } }
  vests = columns_with(four, part => part.material is :vest)
  var gaps = 0
  for i in 1..vests.size {
    if vests[i] > vests[i - 1] + 1 { gaps += 1 }
  }

  expect gaps == 3
}

test "a rhythm that changes adds up its strokes" {
  rhythm = [
    RhythmPoint { at: 0, strokes_per_minute: 0 },
    RhythmPoint { at: 1, strokes_per_minute: 120 },
  ]
  kayak = Kayak(Boat { ..boat, rhythm: copy rhythm[..], phase: 0.125 }, Camera {}, 10.0)
  expect kayak.cycles(0) == 0.125
  expect kayak.cycles(1000) == 0.625
  expect kayak.cycles(1250) == 0.875
}

test "the shortest hull at the top speed is still on the line in the slowest camera's column" {
  camera = Camera { column_ms: 20 }
  for millimeters in 1..=400 {
    start = race.StartDistance.units(millimeters)
    fastest = Boat {
      lane: 1,
      start,
      speeds: [SpeedPoint { at: 0, speed: 20 }],
      hull: Hull { length: 1.5 },
    }

    expect track.first_crossing(fastest, camera) == 1
    expect Kayak(fastest, camera, 10.0).hull_slice(1) is not none
  }
}
