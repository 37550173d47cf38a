import random
import ./race { Boat, Camera, Hull, Race }
import ./samples { low_camera, pixels_of, race_of, steady, tall }
import ./strip
import ./track { Track }

fn sight_of(heat: Race, index: Int) -> Sight {
  world = Scene(heat)
  arrival = Track(heat.boats[index], heat.camera).arrival(5000) else panic("it finishes")
  of_bow(world, Film { first: 0, last: 5000 }, world.kayaks[index], arrival)
}

test "a bow in open water is timed to its column" {
  sight = sight_of(race_of([steady(1, 5), steady(2, 5.005)]), 1)
  expect sight.window == Window { earliest: 1001, latest: 1001 }
  expect sight.hidden_by == []
}

test "a nearer hull hides a bow for as long as it's on the line" {
  near = tall(steady(1, 4), height: 0.4)
  sight = sight_of(race_of([near, steady(2, 5)], low_camera), 1)
  expect sight.window.earliest == 800 and 1780 < sight.window.latest <= 1841
  expect sight.hidden_by == [1]
}

test "a farther boat hides nothing" {
  expect not sight_of(race_of([steady(1, 5), steady(2, 4)], low_camera), 0).window.is_hidden()
}

test "a nearer boat hides nothing from a bow that's one column ahead, but hides one that ties" {
  near = tall(steady(1, 5), height: 0.4)
  expect not sight_of(race_of([near, steady(2, 4.995)], low_camera), 1).window.is_hidden()
  expect sight_of(race_of([near, steady(2, 5)], low_camera), 1).window.is_hidden()
}

test "a nearer paddler hides a bow, unless the camera looks over them" {
  boats: List<Boat> = [steady(1, 2.32), steady(2, 5)]
  expect sight_of(race_of(boats, Camera { height: 6 }), 1).hidden_by == [1]
  expect sight_of(race_of(boats, Camera { height: 30 }), 1).hidden_by == []
}

test "a bow that's smaller than a pixel is refused" {
  heat = race_of([steady(1, 5), steady(20, 5)], Camera { distance: 2, rows: 100 })
  expect sight_of(heat, 1) fails TooSmall { lane: 20 }
}

// It's 9 cm over the line as it arrives.
test "a tip that's smaller than a pixel hides nothing" {
  round = Boat { ..steady(4, 5.01), hull: Hull { height: 0.4, nose: :round } }
  heat =
    race_of([steady(1, 99), round], Camera { column_ms: 20, distance: 2, height: 1, rows: 100 })
  world = Scene(heat)
  expect Spot(world, 4, world.kayaks[1].tip()).rows == []
  expect sight_of(heat, 1).window == Window { earliest: 51, latest: 51 }
}

type Lead = Int where 0 <= it <= 5500  // millimeters
type Height = Int where 1 <= it <= 9

// This judges by the developed pixels alone. If no pixel changes when a bow is held back by a
// column, nobody could time it from the picture.
test "a bow that's called clear makes a difference to the picture" (
  lead: Lead,
  height: Height,
  nose: race.Nose,
  phase: race.Phase,
) {
  near = Boat { ..steady(1, race.StartDistance.units(6000 - lead)), phase }
  far = Boat { ..steady(2, 6), hull: Hull { nose } }
  camera = Camera { height: race.CameraHeight.units(700 * height), rows: 200 }
  sight = sight_of(race_of([near, far], camera), 1)
  if sight.window.is_hidden() {
    expect sight.hidden_by == [1]
    return
  }

  film = Film { first: 1200, last: 1200 }
  on_time = strip.develop(Scene(race_of([near, far], camera)), film)
  late = strip.develop(Scene(race_of([near, Boat { ..far, start: 6.005 }], camera)), film)

  // Lane 2 is yellow, so it has much more red than the water.
  expect any row in 0..200 {
    Int(on_time.pixel(0, row) & 0xff) > Int(late.pixel(0, row) & 0xff) + 40
  }
}

// Lane 1 is on the line in column 100, with its deck at every height in turn. Lane 2 is then a
// millimeter short of the line in one race, and right on it in the other. This goes by the
// developed pixels alone.
test "a bow is hidden if its tip could have been on the line unseen, a column before" (seed: Int) {
  var rng = random.new(seed)
  column_ms = race.ColumnMs(rng.between(2, 20))
  camera = Camera { column_ms, height: race.CameraHeight.units(rng.between(500, 2000)), rows: 400 }
  hull = Hull {
    height: race.DeckHeight.units(rng.between(150, 350)),
    nose: rng.choice(race.Nose.all) else panic("there's a choice"),
  }

  run = 50 * column_ms.units  // millimeters
  on_it = Boat { ..steady(2, race.StartDistance.units(run)), hull }
  short = Boat { ..on_it, start: on_it.start + 0.001 }
  near = steady(1, race.StartDistance.units(run - rng.between(0, 900)))
  for deck in 150..=500 by 10 {
    cover = tall(near, race.DeckHeight.units(deck))
    heat = race_of([cover, short], camera)
    if pixels_of(heat, 100) == pixels_of(race_of([cover, on_it], camera), 100) {
      world = Scene(heat)
      expect of_bow(world, Film { first: 99, last: 102 }, world.kayaks[1], 101).window.has(100)
    }
  }
}
