// What the picture shows of a bow as it reaches the line. This casts the picture's own rays, so it
// can't disagree with the picture.
import ./film { Film }
import ./kayak { Kayak }
import ./race { Lane }
import ./scene { Scene, View }
import ./shape { Ray, Shape }

// The columns in which a bow may have arrived, for all that the picture shows.
pub data Window { earliest: Int, latest: Int }

pub fn Window.is_hidden(self) -> Bool { @earliest != @latest }

pub fn Window.has(self, column: Int) -> Bool { @earliest <= column <= @latest }

// To time a bow, a judge has to see that it's there in one column, and that it isn't in the column
// before. Otherwise it could have arrived at any time while its spot was covered, or just after.
fn window(arrival: Int, film: Film, is_covered: pure fn(Int) -> Bool) -> Window {
  require film.first < arrival <= film.last
  claim result.has(arrival)
  claim result.is_hidden() == (is_covered(arrival) or is_covered(arrival - 1))
  claim every column in result.earliest..result.latest { is_covered(column) }
  claim result.earliest == film.first or not is_covered(result.earliest - 1)
  claim result.latest == film.last + 1 or not is_covered(result.latest)

  var earliest = arrival, latest = arrival
  while earliest > film.first and is_covered(earliest - 1) { earliest -= 1 }
  while latest <= film.last and is_covered(latest) { latest += 1 }
  Window { earliest, latest }
}

// The rows that a bow fills completely as it arrives, if nothing is in the way.
type Spot { lane: Lane, bow: Shape, rows: List<Int> }

// Returns the lane of whatever this ray meets before it gets to the bow's spot.
fn Spot.blocker(self, view: View, ray: Ray) -> Lane? {
  seen = try view.cast(ray)
  is_own_hull = seen.lane == @lane and seen.part.material is :hull
  is_nearer = @bow.hit(ray) is some(hit) and seen.hit.depth < hit.depth
  if is_nearer and not is_own_hull { seen.lane } else { none }
}

// One whole pixel is enough to see a bow by, but a part of one isn't.
fn Spot.is_covered(self, world: Scene, column: Int) -> Bool {
  view = world.view(column)
  @rows.all(row => world.rays(row).any(ray => @blocker(view, ray) is not none))
}

fn Spot.blockers(self, world: Scene, column: Int) -> List<Lane> {
  view = world.view(column)
  var lanes = List<Lane>()
  for row in @rows {
    for ray in world.rays(row) {
      if @blocker(view, ray) is some(lane) { lanes.push_unique(lane) }
    }
  }

  lanes.sorted()
}

pub data Sight {
  window: Window,
  hidden_by: List<Lane>,  // which may be the boat's own lane, if its paddle is in the way
  row: Int,               // the middle of the bow
}

// The bow doesn't fill a pixel, so the picture would show it late.
pub data TooSmall { lane: Lane }

pub fn TooSmall.message(self) -> Text {
  "the bow in lane {@lane} is smaller than a pixel: give the camera more rows, or more distance"
}

pub fn of_bow(world: Scene, film: Film, boat: Kayak, arrival: Int) -> Sight {
  claim if succeeds { result.window.has(arrival) }

  bow = boat.hull_slice(arrival) else panic("no hull is short enough to pass between two columns")
  var rows = List<Int>()
  for row in 0..world.camera.rows {
    if world.rays(row).all(ray => bow.hit(ray) is not none) { rows.push(row) }
  }

  if rows.is_empty() { fail TooSmall { lane: boat.lane } }
  spot = Spot { lane: boat.lane, bow, rows }
  found = window(arrival, film, column => spot.is_covered(world, column))
  covered_column = min(arrival, found.latest - 1)
  Sight {
    window: found,
    hidden_by: if found.is_hidden() { spot.blockers(world, covered_column) } else { [] },
    row: rows[rows.size / 2],
  }
}
