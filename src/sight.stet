// What the picture shows of a finisher's bow as it reaches the line.
import ./film { Film }
import ./kayak { Kayak }
import ./race { Lane }
import ./scene { Scene }
import ./shape { Shape }
import ./spot { Spot, fills_pixel, is_spot_covered, is_spot_covered_by, shows_in_row }
import ./window { Window, arrival_window }

// A finisher has two spots: that of the slice that's on the line as it arrives, which may be well
// behind its tip, and that of the tip itself. Its bow is covered if either of them is.
pub spec fn is_either_spot_covered(world: Scene, boat: Kayak, slice: Shape, column: Int) -> Bool {
  opaque
  is_spot_covered(world, slice, boat.lane, column)
    or is_spot_covered(world, boat.tip(), boat.lane, column)
}

spec fn is_either_spot_covered_by(
  world: Scene,
  boat: Kayak,
  slice: Shape,
  column: Int,
  by: Lane,
) -> Bool {
  opaque
  is_spot_covered_by(world, slice, boat.lane, column, by)
    or is_spot_covered_by(world, boat.tip(), boat.lane, column, by)
}

pub data Sight {
  window: Window,
  hidden_by: List<Lane>,  // which may be the boat's own lane, if its paddle is in the way
  row: Int,               // the middle of what shows of a bow in view, or of all of a hidden one
  top_row: Int,           // the first and last that the bow fills, whether they show or not
  bottom_row: Int,
}

// All that a Sight says of the picture, for a boat that arrives in this column.
pub spec fn Sight.is_true_of(self, world: Scene, film: Film, boat: Kayak, arrival: Int) -> Bool {
  slice = boat.hull_slice(arrival) else return false
  Window { earliest, latest } = @window
  covered_on_arrival = is_either_spot_covered(world, boat, slice, arrival)
  covered_just_before = is_either_spot_covered(world, boat, slice, arrival - 1)
  when_hidden = if covered_on_arrival { arrival } else { arrival - 1 }

  fills_pixel(world, slice, @row)
    and @window.is_hidden() == (covered_on_arrival or covered_just_before)
    and film.first <= earliest <= arrival <= latest <= film.last + 1
    // The window opens when a spot is covered.
    and (every column in earliest..arrival { is_either_spot_covered(world, boat, slice, column) })
    and (earliest == film.first or not is_either_spot_covered(world, boat, slice, earliest - 1))
    // It closes as soon as both are clear and the boat has been shown.
    and (latest > arrival) == covered_on_arrival
    and (every column in arrival..latest {
      is_either_spot_covered(world, boat, slice, column)
        or every earlier in arrival..=column { not world.shows_boat(boat, earlier) }
    })
    and (latest == film.last + 1 or not is_either_spot_covered(world, boat, slice, latest))
    and (if arrival < latest <= film.last {
      any column in arrival..=latest { world.shows_boat(boat, column) }
    })
    // The lanes that are named are just those in the way.
    and @hidden_by.is_empty() == not @window.is_hidden()
    and every by: Lane {
      @hidden_by.has(by) == is_either_spot_covered_by(world, boat, slice, when_hidden, by)
    }
}

// The bow doesn't fill a pixel, so the picture would show it late.
pub data TooSmall { lane: Lane }

pub fn TooSmall.message(self) -> Text {
  "the bow in lane {@lane} is smaller than a pixel: give the camera more rows, or more distance"
}

pub fn of_bow(world: Scene, film: Film, boat: Kayak, arrival: Int) -> Sight {
  claim if succeeds { result.window.has(arrival) }
  claim if succeeds { result.is_true_of(world, film, boat, arrival) }

  // The row that's given for a bow in view shows it.
  claim if succeeds and not result.window.is_hidden() {
    boat.hull_slice(arrival) is some(slice)
      and shows_in_row(world, slice, boat.lane, arrival, result.row)
  }

  // A bow is refused only if it fills no pixel.
  claim boat.hull_slice(arrival) is some(slice)
    and succeeds == any row in 0..world.camera.rows { fills_pixel(world, slice, row) }

  slice = boat.hull_slice(arrival) else panic("no hull is short enough to pass between two columns")
  arriving = Spot(world, boat.lane, slice)
  tip = Spot(world, boat.lane, boat.tip())
  if arriving.rows.is_empty() { fail TooSmall { lane: boat.lane } }

  window = arrival_window(
    arrival,
    film,
    column => arriving.is_covered(world, column) or tip.is_covered(world, column),
    column => world.shows_boat(boat, column),
  )

  // This restates one of `arrival_window`'s claims in terms of the rays.
  prove window.is_hidden()
    == (is_either_spot_covered(world, boat, slice, arrival)
      or is_either_spot_covered(world, boat, slice, arrival - 1))

  // The window only goes past the arrival if the bow is covered then. Otherwise any cover that hid
  // it was in the column before.
  when_hidden = if window.latest > arrival { arrival } else { arrival - 1 }

  Sight {
    window,
    hidden_by: blockers_of_either(world, arriving, tip, when_hidden),
    row: if window.is_hidden() {
      arriving.middle_row()
    } else {
      arriving.middle_clear_row(world, arrival)
    },
    top_row: arriving.rows[0],
    bottom_row: arriving.rows[arriving.rows.size - 1],
  }
}

// Returns each lane that covers either spot, in rising order.
fn blockers_of_either(world: Scene, one: Spot, other: Spot, column: Int) -> List<Lane> {
  claim if one.is_in(world) and other.is_in(world) {
    result.is_empty()
        != (is_spot_covered(world, one.slice, one.lane, column)
          or is_spot_covered(world, other.slice, other.lane, column))
      and every by: Lane {
        result.has(by)
          == (is_spot_covered_by(world, one.slice, one.lane, column, by)
            or is_spot_covered_by(world, other.slice, other.lane, column, by))
      }
  }

  lanes = one.blockers(world, column)
  (lanes + other.blockers(world, column).filter(lane => not lanes.has(lane))).sorted()
}
