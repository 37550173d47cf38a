import ./samples { low_camera, race_of, steady }

fn lanes_seen(scene: Scene, column: Int) -> List<Int> {
  view = scene.view(column)
  var lanes = List<Int>()
  for row in 0..scene.camera.rows {
    for ray in scene.rays(row) {
      if view.cast(ray) is some(seen) { lanes.push_unique(seen.lane) }
    }
  }

  lanes
}

test "a boat is seen from the column in which it arrives, and far lanes are higher up" {
  scene = Scene(race_of([steady(1, 5), steady(4, 5.001)]))
  expect lanes_seen(scene, 999) == []
  expect lanes_seen(scene, 1000) == [1]
  expect lanes_seen(scene, 1001) == [4, 1]
}

test "a nearer hull blocks a farther bow, whichever is listed first" {
  var boats = [steady(1, 4), steady(2, 5)]
  if each(false, true) { boats.reverse() }
  expect lanes_seen(Scene(race_of(copy boats[..], low_camera)), 1000) == [1]
}

test "every part of a boat is inside the picture" (camera: Camera, lane: Lane, hull: race.Hull) {
  boat = race.Boat { ..steady(lane, 1), hull }
  scene = Scene(race_of([boat], Camera { ..camera, column_ms: 20 }))
  for column in 0..200 {
    for part in scene.kayaks[0].parts_on_line(column) {
      shape.Bounds { low, high } = part.shape.bounds()
      for y in [low.y, high.y] {
        expect scene.row_of(y, high.z) >= 0.0
        expect scene.row_of(y, 0.0) <= F64(camera.rows)
      }
    }
  }
}

type Lead = Int where 1 <= it <= 6000  // millimeters

// The model tries every part of every boat, with none skipped by its slopes.
test "a view leaves out nothing that a ray would hit" (
  camera: Camera,
  field: [(Lead, race.Hull, race.Phase); 3],
) {
  boats = List.filled_by(3, index => {
    (lead, hull, phase) = field[index]
    race.Boat { ..steady(Lane(3 - index), race.StartDistance.units(lead)), hull, phase }
  })

  scene = Scene(race_of(boats, Camera { ..camera, column_ms: 20, rows: 100 }))
  for column in 0..150 by 10 {
    view = scene.view(column)
    parts = scene.kayaks.flat_map(boat => boat.parts_on_line(column).map(part => (boat.lane, part)))
    for row in 0..100 {
      ray = scene.rays(row)[0]
      hits = parts.filter_map(((lane, part)) => part.shape.hit(ray).map(hit => (hit.depth, lane)))
      expect view.cast(ray).map(seen => (seen.hit.depth, seen.lane)) == hits.min_by(hit => hit.0)
    }
  }
}
