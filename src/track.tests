import ./race { Seconds, Speed, SpeedPoint, StartDistance }

fn arrival(start: StartDistance, speeds: [(Seconds, Speed)], camera: Camera = Camera {}) -> Int? {
  boat = Boat { lane: 1, start, speeds: speeds.map(((at, speed)) => SpeedPoint { at, speed }) }
  first_crossing(boat, camera)
}

test "a bow exactly on the line has arrived, and a millimeter short it hasn't" {
  expect arrival(4.996, [(0, 5)]) == 1000
  expect arrival(5, [(0, 5)]) == 1000
  expect arrival(5.001, [(0, 5)]) == 1001
}

test "a boat that speeds up evenly from rest covers half of a t squared" {
  expect arrival(4, [(0, 0), (3, 6)]) == 2000
}

test "a boat that crosses, backs up and crosses again is timed the first time" {
  expect arrival(1, [(0, 2), (1, 2), (1.5, -4), (2.5, -4), (3, 5)]) == 500
}

test "a boat that stops short never arrives" {
  expect arrival(2.001, [(0, 2), (2, 0)]) is none
  expect arrival(2, [(0, 2), (2, 0)]) == 2000
}

test "the camera's last column counts, and nothing after it" {
  camera = Camera { column_ms: 2.5, seconds: 1 }
  expect arrival(5, [(0, 5)], camera) == 400
  expect arrival(5.001, [(0, 5)], camera) is none
}

test "a time is printed exactly, to the end of the longest run" (
  column_ms: race.ColumnMs,
  drawn: Size,
) {
  camera = Camera { column_ms, seconds: 3600 }
  early = drawn % (last_column(camera) + 1)
  for column in [early, last_column(camera) - early] {
    tenths = column * column_ms.units
    exact = "{tenths / 10_000}.{(tenths % 10_000).zero_pad(4)}"
    expect clock_text(camera, column)
      == if column_ms.units % 10 == 0 { exact[..exact.size - 1] } else { exact[..] }
  }
}

expect clock_text(Camera {}, 1002) == "1.002"
expect clock_text(Camera { column_ms: 2.5 }, 3) == "0.0075"
