// When the photo first shows a paddle that's ahead of its bow.
import ./film { Film }
import ./kayak { Kayak }
import ./race { Lane }
import ./scene { Scene }

// Whether a whole pixel of this column is of a paddle in this lane, and not of its reflection.
pub spec fn is_paddle_shown(world: Scene, lane: Lane, column: Int) -> Bool {
  opaque
  any row in 0..world.camera.rows {
    every ray in world.rays(row) {
      world.view(column).cast(ray) is some(seen) and seen.lane == lane and seen.part.is_paddle()
    }
  }
}

// Returns the first column that shows the boat's paddle, if that's before its bow arrives.
pub fn early_paddle(world: Scene, film: Film, boat: Kayak, arrival: Int) -> Int? {
  claim if result is some(column) {
    film.first <= column < arrival and is_paddle_shown(world, boat.lane, column)
  }

  for column in film.first..arrival {
    // Casting rays is slow, so this only looks where a paddle is.
    paddles = boat.parts_on_line(column).filter(part => part.is_paddle())
    if paddles.is_empty() { continue }

    view = world.view(column)
    for part in paddles {
      (first, last) = world.rows_of(part.shape.bounds())
      for row in first..=last {
        is_whole = world.rays(row).all(
          ray => view.cast(ray) is some(seen) and seen.lane == boat.lane and seen.part.is_paddle()
        )
        if is_whole { return column }
      }
    }
  }

  none
}
