import ./race { Boat, Camera, SpeedPoint }
import ./samples { race_of, steady }
import ./standings

fn framed(take boats: List<Boat>, camera: Camera = Camera {}) -> Film {
  heat = race_of(boats, camera)
  frame(Scene(heat), standings.of_race(heat).filter_map(standing => standing?.column))
}

test "the picture runs from the first bow to the last stern" {
  expect framed([steady(1, 5), steady(2, 6)]) == Film { first: 1000 - 110, last: 2240 + 40 }
}

test "the picture has nothing from before the clock starts or after the camera stops" {
  expect framed([steady(1, 0.001)], Camera { seconds: 0.5 }) == Film { first: 0, last: 500 }
}

test "a boat that stops on the line, or short of it, doesn't stretch the picture" {
  speeds = [SpeedPoint { at: 0, speed: 2 }, SpeedPoint { at: 2, speed: 0 }]
  stalled = Boat { lane: 1, start: 1.5, speeds: copy speeds[..] }
  expect framed([stalled, steady(2, 5, speed: 0)]) == Film { first: 1000 - 110, last: 1999 + 40 }
}

test "a race with no finisher has no picture" {
  expect framed([steady(1, 5, speed: -1)]) fails :no_finisher
}

test "the widest picture is allowed, and no wider" {
  expect framed([steady(1, 5), steady(2, 149.045)]).width() == 30_000
  expect framed([steady(1, 5), steady(2, 149.05)]) fails :too_wide(30_001)
}
