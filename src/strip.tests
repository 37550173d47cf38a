import ./race { Boat, Camera, Hull, Nose, Speed }
import ./samples { race_of, steady }

// Lane 1 is red, and the water isn't.
fn Strip.red_columns(self) -> List<Int> {
  var columns = List<Int>()
  for x in 0..@film.width() {
    for row in 0..@rows {
      if (@pixel(x, row) & 0xff) > 110 and (@pixel(x, row) >> 16 & 0xff) < 90 {
        columns.push_unique(@film.first + x)
      }
    }
  }

  columns
}

test "a bow's first pixel is in the column in which it arrives" {
  boat = Boat { ..steady(1, each(4.996, 5)), hull: Hull { nose: each(Nose.all) } }
  strip = develop(Scene(race_of([boat])), Film { first: 990, last: 1002 })
  expect strip.red_columns() == [1000, 1001, 1002]
}

test "a slower boat is drawn longer" {
  (speed, width) = each((5, 105), (2, 261))
  heat = race_of([steady(1, 0.1, Speed(speed))], Camera { column_ms: 10, rows: 100 })
  expect develop(Scene(heat), Film { first: 0, last: 300 }).red_columns().size == width
}

test "a camera at the height of the boats sees the sky above the horizon" {
  strip = develop(Scene(race_of([steady(1, 5)], samples.low_camera)), Film { first: 0, last: 0 })
  expect strip.pixel(0, 0) == 0xff_bd_b4_9d
}

test "a ray that just dips below the horizon finds water" {
  world = Scene(race_of([steady(1, 5)], samples.low_camera))
  exposure = Exposure { seconds: 3600.0, view: world.view(0), reflection: world.reflection(0) }
  color = exposure.color(world, Ray { eye_height: 0.5, slope: each(-1e-4, -1e-18) })
  expect 0.0 < color.r < color.b < 1.0
}
