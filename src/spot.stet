// A spot is the pixels that a slice of a bow fills, and it's covered if none of them is wholly in
// view. This casts the picture's own rays, so it can't disagree with the picture.
import ./kayak { Kayak }
import ./race { Lane }
import ./scene { Scene, View }
import ./shape { Ray, Shape }

// Whether every one of a pixel's rays would hit the slice.
pub spec fn fills_pixel(world: Scene, slice: Shape, row: Int) -> Bool {
  opaque
  every ray in world.rays(row) { slice.hit(ray) is not none }
}

// The lane of what a ray hits first, if that's nearer than the slice. A hull doesn't hide itself.
spec fn lane_in_front(view: View, ray: Ray, slice: Shape, lane: Lane) -> Lane? {
  opaque
  (some(seen), some(hit)) = (view.cast(ray), slice.hit(ray)) else return none
  if seen.lane == lane and seen.part.material is :hull { return none }
  if seen.hit.depth < hit.depth { seen.lane } else { none }
}

// Whether the slice fills this pixel, with nothing in front of any part of it.
pub spec fn shows_in_row(world: Scene, slice: Shape, lane: Lane, column: Int, row: Int) -> Bool {
  opaque
  fills_pixel(world, slice, row)
    and every ray in world.rays(row) { lane_in_front(world.view(column), ray, slice, lane) is none }
}

// Whether the slice fills a pixel, and in this column something is in front of a part of each one.
pub spec fn is_spot_covered(world: Scene, slice: Shape, lane: Lane, column: Int) -> Bool {
  opaque
  (any row in 0..world.camera.rows { fills_pixel(world, slice, row) })
    and every row in 0..world.camera.rows {
      if fills_pixel(world, slice, row) {
        any ray in world.rays(row) {
          lane_in_front(world.view(column), ray, slice, lane) is not none
        }
      }
    }
}

// Whether a spot is covered in this column, with something in the lane `by` in front of it.
pub spec fn is_spot_covered_by(
  world: Scene,
  slice: Shape,
  lane: Lane,
  column: Int,
  by: Lane,
) -> Bool {
  opaque
  is_spot_covered(world, slice, lane, column) and any row in 0..world.camera.rows {
    fills_pixel(world, slice, row)
      and any ray in world.rays(row) { lane_in_front(world.view(column), ray, slice, lane) == by }
  }
}

// Whether the boat could have touched the line unseen in any of the columns `from..to`.
pub spec fn is_tip_covered_throughout(world: Scene, boat: Kayak, from: Int, to: Int) -> Bool {
  every column in from..to { is_spot_covered(world, boat.tip(), boat.lane, column) }
}

// The rows that a slice of a bow fills completely, if nothing is in the way.
pub type Spot { pub readonly lane: Lane, pub readonly slice: Shape, pub readonly rows: List<Int> }

pub spec fn Spot.is_in(self, world: Scene) -> Bool {
  (every row in @rows {
    0 <= row < world.camera.rows and fills_pixel(world, @slice, row)
  })
    and every row in 0..world.camera.rows {
      if fills_pixel(world, @slice, row) { @rows.has(row) }
    }
}

pub fn Spot.new(world: Scene, lane: Lane, slice: Shape) -> Spot {
  claim result.lane == lane and identical(result.slice, slice) and result.is_in(world)

  var rows = List<Int>()
  for row in 0..world.camera.rows {
    if world.rays(row).all(ray => slice.hit(ray) is not none) { rows.push(row) }
  }

  Spot { lane, slice, rows }
}

// Returns the lane of whatever this ray meets before it gets to the spot.
fn Spot.blocker(self, view: View, ray: Ray) -> Lane? {
  claim result == lane_in_front(view, ray, @slice, @lane)

  seen = try view.cast(ray)
  is_own_hull = seen.lane == @lane and seen.part.material is :hull
  is_nearer = @slice.hit(ray) is some(hit) and seen.hit.depth < hit.depth
  if is_nearer and not is_own_hull { seen.lane } else { none }
}

// One whole pixel is enough to see a bow by, but a part of one isn't.
pub fn Spot.is_covered(self, world: Scene, column: Int) -> Bool {
  claim if @is_in(world) { result == is_spot_covered(world, @slice, @lane, column) }

  view = world.view(column)
  not @rows.is_empty()
    and @rows.all(row => world.rays(row).any(ray => @blocker(view, ray) is not none))
}

pub fn Spot.middle_row(self) -> Int {
  claim @rows.has(result)

  @rows[@rows.size / 2]
}

// Returns the middle of just the rows that are in view, in a column where the spot isn't covered.
pub fn Spot.middle_clear_row(self, world: Scene, column: Int) -> Int {
  claim @rows.has(result)
  claim if @is_in(world) { shows_in_row(world, @slice, @lane, column, result) }

  view = world.view(column)
  clear = @rows.filter(row => world.rays(row).all(ray => @blocker(view, ray) is none))
  clear[clear.size / 2]
}

// Returns the lanes that cover the spot, so none if it's clear.
pub fn Spot.blockers(self, world: Scene, column: Int) -> List<Lane> {
  claim if @is_in(world) {
    every by: Lane {
      result.has(by) == is_spot_covered_by(world, @slice, @lane, column, by)
    }
  }

  claim if @is_in(world) {
    result.is_empty() != is_spot_covered(world, @slice, @lane, column)
  }

  proof something_covers(world, @slice, @lane, column)

  if not @is_covered(world, column) { return [] }

  view = world.view(column)
  var lanes = List<Lane>()
  for at, row in @rows {
    invariant every by: Lane {
      lanes.has(by) == any done in @rows[..at] {
        any ray in world.rays(done) { lane_in_front(view, ray, @slice, @lane) == by }
      }
    }

    spec before = lanes
    for index, ray in world.rays(row) {
      invariant every by: Lane {
        lanes.has(by)
          == (before.has(by) or any done in 0..index {
            lane_in_front(view, world.rays(row)[done], @slice, @lane) == by
          })
      }

      if @blocker(view, ray) is some(lane) { lanes.push_unique(lane) }
    }
  }

  lanes.sorted()
}

// There's a lane to name just when a spot is covered.
proof fn something_covers(world: Scene, slice: Shape, lane: Lane, column: Int) {
  claim is_spot_covered(world, slice, lane, column)
    == any by: Lane { is_spot_covered_by(world, slice, lane, column, by) }
}
