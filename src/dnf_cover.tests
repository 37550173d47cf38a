import ./race { Boat, Camera, Race }
import ./samples { low_camera, race_of, steady, tall }

fn cover_of(heat: Race, index: Int, first: Int, last: Int) -> Cover? {
  world = Scene(heat)
  final_cover(world, Film { first, last }, world.kayaks[index])
}

fn covered(earliest: Int, latest: Int, by: Lane) -> Cover {
  Cover { window: Window { earliest, latest }, hidden_by: [by] }
}

// Lane 1 is on the line from column 800 to 1840, and lane 2 from 1500 to 2540.
test "a DNF's cover is timed from its start, within the picture, and named by its end" {
  heat = race_of([tall(steady(1, 4)), tall(steady(2, 7.5)), steady(3, 99)], low_camera)
  expect cover_of(heat, 2, 0, 799) is none
  expect cover_of(heat, 2, 0, 800) == covered(800, 801, by: 1)
  expect cover_of(heat, 2, 0, 1600) == covered(800, 1601, by: 1)
  expect cover_of(heat, 2, 0, 2000) == covered(800, 2001, by: 2)
  expect cover_of(heat, 2, 900, 2000) == covered(900, 2001, by: 2)
  expect cover_of(heat, 2, 0, 2541) is none
}

test "a gap in a DNF's cover starts it afresh" {
  heat = race_of([tall(steady(1, 4)), tall(steady(2, 10)), steady(3, 99)], low_camera)
  expect cover_of(heat, 2, 0, 2500) == covered(2000, 2501, by: 2)
}

// Lane 1's paddler is on the line in column 1340.
test "a DNF whose spot is smaller than a pixel has no cover" {
  boats: List<Boat> = [tall(steady(1, 4)), steady(20, 99)]
  camera = Camera { ..low_camera, distance: 2 }
  expect cover_of(race_of(boats, Camera { ..camera, rows: 2000 }), 1, 0, 1340) is not none
  expect cover_of(race_of(boats, Camera { ..camera, rows: 100 }), 1, 0, 1340) is none
}
