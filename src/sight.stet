// What the picture shows of a bow or a paddle as it reaches the line, or of the spot that a bow
// never reaches. This casts the picture's own rays, so it can't disagree with the picture.
import ./film { Film }
import ./kayak { Kayak }
import ./race { Lane }
import ./scene { Scene, View }
import ./shape { Ray, Shape }
import ./window { Window, arrival_window, cover_start }

// Whether every one of a pixel's rays would hit the bow.
spec fn fills_pixel(world: Scene, bow: Shape, row: Int) -> Bool {
  opaque
  every ray in world.rays(row) { bow.hit(ray) is not none }
}

// The lane of what a ray hits first, if that's nearer than the bow. A hull doesn't hide itself.
spec fn lane_in_front(view: View, ray: Ray, bow: Shape, lane: Lane) -> Lane? {
  opaque
  (some(seen), some(hit)) = (view.cast(ray), bow.hit(ray)) else return none
  if seen.lane == lane and seen.part.material is :hull { return none }
  if seen.hit.depth < hit.depth { seen.lane } else { none }
}

// Whether the bow fills this pixel, with nothing in front of any part of it.
spec fn shows_in_row(world: Scene, bow: Shape, lane: Lane, column: Int, row: Int) -> Bool {
  opaque
  fills_pixel(world, bow, row)
    and every ray in world.rays(row) { lane_in_front(world.view(column), ray, bow, lane) is none }
}

// Whether the bow fills a pixel, and in this column something is in front of a part of each one.
pub spec fn is_spot_covered(world: Scene, bow: Shape, lane: Lane, column: Int) -> Bool {
  opaque
  (any row in 0..world.camera.rows { fills_pixel(world, bow, row) })
    and every row in 0..world.camera.rows {
      if fills_pixel(world, bow, row) {
        any ray in world.rays(row) {
          lane_in_front(world.view(column), ray, bow, lane) is not none
        }
      }
    }
}

// Whether the boat could have touched the line unseen in any of the columns `from..to`.
pub spec fn is_tip_covered(world: Scene, boat: Kayak, from: Int, to: Int) -> Bool {
  every column in from..to { is_spot_covered(world, boat.tip(), boat.lane, column) }
}

// Whether a boat that doesn't finish has a spot, which is covered from this column to the picture's
// end. If so, it could have arrived in any of those columns unseen.
pub spec fn is_covered_to_the_end(world: Scene, film: Film, boat: Kayak, since: Int) -> Bool {
  film.first <= since <= film.last and is_tip_covered(world, boat, since, film.last + 1)
}

// Whether a spot is covered in this column, with something in the lane `by` in front of it.
pub spec fn is_in_the_way(world: Scene, bow: Shape, lane: Lane, column: Int, by: Lane) -> Bool {
  opaque
  is_spot_covered(world, bow, lane, column) and any row in 0..world.camera.rows {
    fills_pixel(world, bow, row)
      and any ray in world.rays(row) { lane_in_front(world.view(column), ray, bow, lane) == by }
  }
}

// The rows that a slice of a bow fills completely, if nothing is in the way.
type Spot { lane: Lane, bow: Shape, rows: List<Int> }

spec fn Spot.is_in(self, world: Scene) -> Bool {
  (every row in @rows {
    0 <= row < world.camera.rows and fills_pixel(world, @bow, row)
  })
    and every row in 0..world.camera.rows {
      if fills_pixel(world, @bow, row) { @rows.has(row) }
    }
}

fn Spot.new(world: Scene, lane: Lane, bow: Shape) -> Spot {
  claim result.lane == lane and identical(result.bow, bow) and result.is_in(world)

  var rows = List<Int>()
  for row in 0..world.camera.rows {
    if world.rays(row).all(ray => bow.hit(ray) is not none) { rows.push(row) }
  }

  Spot { lane, bow, rows }
}

// Returns the lane of whatever this ray meets before it gets to the bow's spot.
fn Spot.blocker(self, view: View, ray: Ray) -> Lane? {
  claim result == lane_in_front(view, ray, @bow, @lane)

  seen = try view.cast(ray)
  is_own_hull = seen.lane == @lane and seen.part.material is :hull
  is_nearer = @bow.hit(ray) is some(hit) and seen.hit.depth < hit.depth
  if is_nearer and not is_own_hull { seen.lane } else { none }
}

// One whole pixel is enough to see a bow by, but a part of one isn't.
fn Spot.is_covered(self, world: Scene, column: Int) -> Bool {
  claim if @is_in(world) { result == is_spot_covered(world, @bow, @lane, column) }

  view = world.view(column)
  not @rows.is_empty()
    and @rows.all(row => world.rays(row).any(ray => @blocker(view, ray) is not none))
}

// Returns the middle row of the spot, or of just those that are clear in the column `shown_in`.
fn Spot.middle(self, world: Scene, shown_in: Int?) -> Int {
  claim if @is_in(world) {
    0 <= result < world.camera.rows and fills_pixel(world, @bow, result)
  }

  claim if @is_in(world) and shown_in is some(column) {
    shows_in_row(world, @bow, @lane, column, result)
  }

  column = shown_in else return @rows[@rows.size / 2]
  view = world.view(column)
  clear = @rows.filter(row => world.rays(row).all(ray => @blocker(view, ray) is none))
  clear[clear.size / 2]
}

// Returns the lanes that cover the spot, so none if it's clear.
fn Spot.blockers(self, world: Scene, column: Int) -> List<Lane> {
  claim if @is_in(world) {
    every by: Lane {
      result.has(by) == is_in_the_way(world, @bow, @lane, column, by)
    }
  }

  if not @is_covered(world, column) { return [] }

  view = world.view(column)
  var lanes = List<Lane>()
  for at, row in @rows {
    invariant every by: Lane {
      lanes.has(by) == any done in @rows[..at] {
        any ray in world.rays(done) { lane_in_front(view, ray, @bow, @lane) == by }
      }
    }

    spec before = lanes
    for index, ray in world.rays(row) {
      invariant every by: Lane {
        lanes.has(by)
          == (before.has(by) or any done in 0..index {
            lane_in_front(view, world.rays(row)[done], @bow, @lane) == by
          })
      }

      if @blocker(view, ray) is some(lane) { lanes.push_unique(lane) }
    }
  }

  lanes.sorted()
}

// A finisher has two spots: that of its bow as it arrives, which may be well over the line, and
// that of its tip. The bow is covered if either of them is.
type Spots { arriving: Spot, tip: Spot }

pub spec fn is_bow_covered(world: Scene, boat: Kayak, bow: Shape, column: Int) -> Bool {
  opaque
  is_spot_covered(world, bow, boat.lane, column)
    or is_spot_covered(world, boat.tip(), boat.lane, column)
}

spec fn is_bow_behind(world: Scene, boat: Kayak, bow: Shape, column: Int, by: Lane) -> Bool {
  opaque
  is_in_the_way(world, bow, boat.lane, column, by)
    or is_in_the_way(world, boat.tip(), boat.lane, column, by)
}

spec fn Spots.are_of(self, world: Scene, boat: Kayak) -> Bool {
  opaque
  @arriving.lane == boat.lane
    and @arriving.is_in(world)
    and @tip.lane == boat.lane
    and @tip.is_in(world)
    and identical(@tip.bow, boat.tip())
}

fn Spots.new(world: Scene, boat: Kayak, bow: Shape) -> Spots {
  claim result.are_of(world, boat)
  claim identical(result.arriving.bow, bow) and result.arriving.is_in(world)

  Spots { arriving: Spot(world, boat.lane, bow), tip: Spot(world, boat.lane, boat.tip()) }
}

fn Spots.is_covered(self, world: Scene, column: Int) -> Bool {
  claim every boat: Kayak {
    if @are_of(world, boat) { result == is_bow_covered(world, boat, @arriving.bow, column) }
  }

  @arriving.is_covered(world, column) or @tip.is_covered(world, column)
}

fn Spots.blockers(self, world: Scene, column: Int) -> List<Lane> {
  claim every boat: Kayak {
    if @are_of(world, boat) {
      result.is_empty() != is_bow_covered(world, boat, @arriving.bow, column) and every by: Lane {
        result.has(by) == is_bow_behind(world, boat, @arriving.bow, column, by)
      }
    }
  }

  proof something_covers(world, @arriving.bow, @arriving.lane, column)
  proof something_covers(world, @tip.bow, @tip.lane, column)

  lanes = @arriving.blockers(world, column)
  (lanes + @tip.blockers(world, column).filter(lane => not lanes.has(lane))).sorted()
}

pub data Sight {
  window: Window,
  hidden_by: List<Lane>,  // which may be the boat's own lane, if its paddle is in the way
  row: Int,               // the middle of what shows of a bow in view, or of all of a hidden one
  top_row: Int,           // the first and last that the bow fills, whether they show or not
  bottom_row: Int,
}

// All that a Sight says of the picture, for a boat that arrives in this column.
pub spec fn Sight.is_true_of(self, world: Scene, film: Film, boat: Kayak, arrival: Int) -> Bool {
  bow = boat.hull_slice(arrival) else return false
  Window { earliest, latest } = @window
  covered_on_arrival = is_bow_covered(world, boat, bow, arrival)
  covered_just_before = is_bow_covered(world, boat, bow, arrival - 1)
  when_hidden = if covered_on_arrival { arrival } else { arrival - 1 }

  fills_pixel(world, bow, @row)
    and @window.is_hidden() == (covered_on_arrival or covered_just_before)
    and film.first <= earliest <= arrival <= latest <= film.last + 1
    // The window opens when a spot is covered.
    and (every column in earliest..arrival { is_bow_covered(world, boat, bow, column) })
    and (earliest == film.first or not is_bow_covered(world, boat, bow, earliest - 1))
    // It closes as soon as both are clear and the boat has been shown.
    and (latest > arrival) == covered_on_arrival
    and (every column in arrival..latest {
      is_bow_covered(world, boat, bow, column)
        or every earlier in arrival..=column { not world.shows_boat(boat, earlier) }
    })
    and (latest == film.last + 1 or not is_bow_covered(world, boat, bow, latest))
    and (if arrival < latest <= film.last {
      any column in arrival..=latest { world.shows_boat(boat, column) }
    })
    // The lanes that are named are just those in the way.
    and @hidden_by.is_empty() == not @window.is_hidden()
    and every by: Lane {
      @hidden_by.has(by) == is_bow_behind(world, boat, bow, when_hidden, by)
    }
}

// The bow doesn't fill a pixel, so the picture would show it late.
pub data TooSmall { lane: Lane }

pub fn TooSmall.message(self) -> Text {
  "the bow in lane {@lane} is smaller than a pixel: give the camera more rows, or more distance"
}

pub fn of_bow(world: Scene, film: Film, boat: Kayak, arrival: Int) -> Sight {
  claim if succeeds { result.window.has(arrival) }
  claim if succeeds { result.is_true_of(world, film, boat, arrival) }

  // The row that's given for a bow in view shows it.
  claim if succeeds and not result.window.is_hidden() {
    boat.hull_slice(arrival) is some(slice)
      and shows_in_row(world, slice, boat.lane, arrival, result.row)
  }

  // A bow is refused only if it fills no pixel.
  claim boat.hull_slice(arrival) is some(slice)
    and succeeds == any row in 0..world.camera.rows { fills_pixel(world, slice, row) }

  bow = boat.hull_slice(arrival) else panic("no hull is short enough to pass between two columns")
  spots = Spots(world, boat, bow)
  filled = spots.arriving.rows
  if filled.is_empty() { fail TooSmall { lane: boat.lane } }
  found = arrival_window(
    arrival,
    film,
    column => spots.is_covered(world, column),
    column => world.shows_boat(boat, column),
  )

  // This restates one of `arrival_window`'s claims in terms of the rays.
  prove found.is_hidden()
    == (is_bow_covered(world, boat, bow, arrival) or is_bow_covered(world, boat, bow, arrival - 1))

  hidden_by = spots.blockers(world, min(arrival, found.latest - 1))
  row = spots.arriving.middle(world, if found.is_hidden() { none } else { arrival })

  Sight { window: found, hidden_by, row, top_row: filled[0], bottom_row: filled[filled.size - 1] }
}

// What hides the spot of a boat that doesn't finish, from the column `since` to the picture's end.
pub data Cover {
  since: Int,
  hidden_by: List<Lane>,  // in the last column
}

// All that a Cover, or the lack of one, says of the picture.
pub spec fn is_final_cover(world: Scene, film: Film, boat: Kayak, found: Cover?) -> Bool {
  cover = found else return not is_covered_to_the_end(world, film, boat, film.last)
  is_covered_to_the_end(world, film, boat, cover.since)
    and (cover.since == film.first
      or not is_spot_covered(world, boat.tip(), boat.lane, cover.since - 1))
    and not cover.hidden_by.is_empty()
    and every by: Lane {
      cover.hidden_by.has(by) == is_in_the_way(world, boat.tip(), boat.lane, film.last, by)
    }
}

// Returns none if the spot is clear as the picture ends, or is too small to fill a pixel.
pub fn final_cover(world: Scene, film: Film, boat: Kayak) -> Cover? {
  require film.first <= film.last
  claim is_final_cover(world, film, boat, result)

  spot = Spot(world, boat.lane, boat.tip())
  if not spot.is_covered(world, film.last) { return none }

  proof something_covers(world, boat.tip(), boat.lane, film.last)

  Cover {
    since: cover_start(film.last, film, column => spot.is_covered(world, column)),
    hidden_by: spot.blockers(world, film.last),
  }
}

// There's a lane to name just when a spot is covered.
proof fn something_covers(world: Scene, bow: Shape, lane: Lane, column: Int) {
  claim is_spot_covered(world, bow, lane, column)
    == any by: Lane { is_in_the_way(world, bow, lane, column, by) }
}
