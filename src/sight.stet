// What the picture shows of a finisher's bow as it reaches the line.
import ./film { Film }
import ./kayak { Kayak }
import ./race { Lane }
import ./scene { Scene }
import ./shape { Shape }
import ./spot { Spot, fills_pixel, is_in_the_way, is_spot_covered, shows_in_row, something_covers }
import ./window { Window, arrival_window }

// A finisher has two spots: that of its bow as it arrives, which may be well over the line, and
// that of its tip. The bow is covered if either of them is.
type Spots { arriving: Spot, tip: Spot }

pub spec fn is_bow_covered(world: Scene, boat: Kayak, bow: Shape, column: Int) -> Bool {
  opaque
  is_spot_covered(world, bow, boat.lane, column)
    or is_spot_covered(world, boat.tip(), boat.lane, column)
}

spec fn is_bow_behind(world: Scene, boat: Kayak, bow: Shape, column: Int, by: Lane) -> Bool {
  opaque
  is_in_the_way(world, bow, boat.lane, column, by)
    or is_in_the_way(world, boat.tip(), boat.lane, column, by)
}

spec fn Spots.are_of(self, world: Scene, boat: Kayak) -> Bool {
  opaque
  @arriving.lane == boat.lane
    and @arriving.is_in(world)
    and @tip.lane == boat.lane
    and @tip.is_in(world)
    and identical(@tip.bow, boat.tip())
}

fn Spots.new(world: Scene, boat: Kayak, bow: Shape) -> Spots {
  claim result.are_of(world, boat)
  claim identical(result.arriving.bow, bow) and result.arriving.is_in(world)

  Spots { arriving: Spot(world, boat.lane, bow), tip: Spot(world, boat.lane, boat.tip()) }
}

fn Spots.is_covered(self, world: Scene, column: Int) -> Bool {
  claim every boat: Kayak {
    if @are_of(world, boat) { result == is_bow_covered(world, boat, @arriving.bow, column) }
  }

  @arriving.is_covered(world, column) or @tip.is_covered(world, column)
}

fn Spots.blockers(self, world: Scene, column: Int) -> List<Lane> {
  claim every boat: Kayak {
    if @are_of(world, boat) {
      result.is_empty() != is_bow_covered(world, boat, @arriving.bow, column) and every by: Lane {
        result.has(by) == is_bow_behind(world, boat, @arriving.bow, column, by)
      }
    }
  }

  proof something_covers(world, @arriving.bow, @arriving.lane, column)
  proof something_covers(world, @tip.bow, @tip.lane, column)

  lanes = @arriving.blockers(world, column)
  (lanes + @tip.blockers(world, column).filter(lane => not lanes.has(lane))).sorted()
}

pub data Sight {
  window: Window,
  hidden_by: List<Lane>,  // which may be the boat's own lane, if its paddle is in the way
  row: Int,               // the middle of what shows of a bow in view, or of all of a hidden one
  top_row: Int,           // the first and last that the bow fills, whether they show or not
  bottom_row: Int,
}

// All that a Sight says of the picture, for a boat that arrives in this column.
pub spec fn Sight.is_true_of(self, world: Scene, film: Film, boat: Kayak, arrival: Int) -> Bool {
  bow = boat.hull_slice(arrival) else return false
  Window { earliest, latest } = @window
  covered_on_arrival = is_bow_covered(world, boat, bow, arrival)
  covered_just_before = is_bow_covered(world, boat, bow, arrival - 1)
  when_hidden = if covered_on_arrival { arrival } else { arrival - 1 }

  fills_pixel(world, bow, @row)
    and @window.is_hidden() == (covered_on_arrival or covered_just_before)
    and film.first <= earliest <= arrival <= latest <= film.last + 1
    // The window opens when a spot is covered.
    and (every column in earliest..arrival { is_bow_covered(world, boat, bow, column) })
    and (earliest == film.first or not is_bow_covered(world, boat, bow, earliest - 1))
    // It closes as soon as both are clear and the boat has been shown.
    and (latest > arrival) == covered_on_arrival
    and (every column in arrival..latest {
      is_bow_covered(world, boat, bow, column)
        or every earlier in arrival..=column { not world.shows_boat(boat, earlier) }
    })
    and (latest == film.last + 1 or not is_bow_covered(world, boat, bow, latest))
    and (if arrival < latest <= film.last {
      any column in arrival..=latest { world.shows_boat(boat, column) }
    })
    // The lanes that are named are just those in the way.
    and @hidden_by.is_empty() == not @window.is_hidden()
    and every by: Lane {
      @hidden_by.has(by) == is_bow_behind(world, boat, bow, when_hidden, by)
    }
}

// The bow doesn't fill a pixel, so the picture would show it late.
pub data TooSmall { lane: Lane }

pub fn TooSmall.message(self) -> Text {
  "the bow in lane {@lane} is smaller than a pixel: give the camera more rows, or more distance"
}

pub fn of_bow(world: Scene, film: Film, boat: Kayak, arrival: Int) -> Sight {
  claim if succeeds { result.window.has(arrival) }
  claim if succeeds { result.is_true_of(world, film, boat, arrival) }

  // The row that's given for a bow in view shows it.
  claim if succeeds and not result.window.is_hidden() {
    boat.hull_slice(arrival) is some(slice)
      and shows_in_row(world, slice, boat.lane, arrival, result.row)
  }

  // A bow is refused only if it fills no pixel.
  claim boat.hull_slice(arrival) is some(slice)
    and succeeds == any row in 0..world.camera.rows { fills_pixel(world, slice, row) }

  bow = boat.hull_slice(arrival) else panic("no hull is short enough to pass between two columns")
  spots = Spots(world, boat, bow)
  filled = spots.arriving.rows
  if filled.is_empty() { fail TooSmall { lane: boat.lane } }
  found = arrival_window(
    arrival,
    film,
    column => spots.is_covered(world, column),
    column => world.shows_boat(boat, column),
  )

  // This restates one of `arrival_window`'s claims in terms of the rays.
  prove found.is_hidden()
    == (is_bow_covered(world, boat, bow, arrival) or is_bow_covered(world, boat, bow, arrival - 1))

  hidden_by = spots.blockers(world, min(arrival, found.latest - 1))
  row = spots.arriving.middle(world, if found.is_hidden() { none } else { arrival })

  Sight { window: found, hidden_by, row, top_row: filled[0], bottom_row: filled[filled.size - 1] }
}
