// What the camera sees: its rays fan out over the finish line, one above another.
import ./kayak { Kayak }
import ./paddler { Part }
import ./race { Camera, Lane, Race }
import ./shape { Bounds, Hit, Ray, Shape }

// Each pixel is the average of this many rays.
pub const rays_per_row = 3

// The picture takes in these heights in every lane that has a boat. It goes below the water for the
// reflections.
const lowest = -0.8
const highest = 2.0

pub type Scene {
  pub readonly kayaks: List<Kayak>,
  pub readonly camera: Camera,
  pub readonly lane_width: F64,
  top_slope: F64,
  slope_per_row: F64,
}

// The kayaks are in the same order as the race's boats.
pub fn Scene.new(heat: Race) -> Scene {
  claim result.camera == heat.camera and result.kayaks.size == heat.boats.size
  claim every i, boat in heat.boats { result.kayaks[i].follows(boat, heat.camera) }

  lane_width = F64(heat.lane_width)
  kayaks = heat.boats.map(boat => {
    Kayak(boat, heat.camera, F64(heat.camera.distance) + (F64(boat.lane) - 0.5) * lane_width)
  })

  var top_slope = -F64.infinity(), bottom_slope = F64.infinity()
  eye_height = F64(heat.camera.height)
  for each_kayak in kayaks {
    for y in [each_kayak.lane_center - paddler.reach.y, each_kayak.lane_center + paddler.reach.y] {
      top_slope = max(top_slope, (highest - eye_height) / y)
      bottom_slope = min(bottom_slope, (lowest - eye_height) / y)
    }
  }

  slope_per_row = (top_slope - bottom_slope) / F64(heat.camera.rows)
  Scene { kayaks, camera: heat.camera, lane_width, top_slope, slope_per_row }
}

// Row 0 is the top of the picture.
pub fn Scene.rays(self, row: Int) -> [Ray; rays_per_row] {
  var rays = [Ray { eye_height: F64(@camera.height), slope: 0.0 }; rays_per_row]
  for index, edit ray in rays {
    ray.slope = @top_slope - (F64(row) + (F64(index) + 0.5) / F64(rays_per_row)) * @slope_per_row
  }

  rays
}

fn Scene.row_at(self, slope: F64) -> F64 { (@top_slope - slope) / @slope_per_row }

// Returns how far down the picture a point on the finish line is, in rows.
pub fn Scene.row_of(self, y: F64, z: F64) -> F64 { @row_at((z - F64(@camera.height)) / y) }

// Returns the first and last of the picture's rows in which something in this box could show.
pub fn Scene.rows_of(self, box: Bounds) -> (Int, Int) {
  (low, high) = box.slopes(F64(@camera.height))
  last = @camera.rows - 1
  (@row_at(high).to_int_clamped(0, last), @row_at(low).to_int_clamped(0, last))
}

pub data Seen { lane: Lane, part: Part, hit: Hit }

// A part, with the range of slopes outside which no ray can hit it.
data Target { lane: Lane, part: Part, slopes: (F64, F64) }

spec fn Target.hit(self, ray: Ray) -> Hit? {
  opaque
  if @slopes.0 <= ray.slope <= @slopes.1 { @part.shape.hit(ray) } else { none }
}

// All that's on the line in one column, as seen from one height.
pub type View { targets: List<Target> }

fn Scene.view_from(self, column: Int, eye_height: F64) -> View {
  var targets = List<Target>()
  for each_kayak in @kayaks {
    for part in each_kayak.parts_on_line(column) {
      targets.push(Target {
        lane: each_kayak.lane,
        part,
        slopes: part.shape.bounds().slopes(eye_height),
      })
    }
  }

  View { targets }
}

pub fn Scene.view(self, column: Int) -> View { @view_from(column, F64(@camera.height)) }

// A ray that bounces off the water seems to come from a camera that's as far under it.
pub fn Scene.reflection(self, column: Int) -> View { @view_from(column, -F64(@camera.height)) }

// Returns the first thing that a ray hits. The ray has to start at the view's height.
pub fn View.cast(self, ray: Ray) -> Seen? {
  claim (result is none) == every target in @targets { target.hit(ray) is none }
  claim if result is some(seen) {
    any target in @targets {
      target.lane == seen.lane
        and identical(target.part, seen.part)
        and target.hit(ray) is some(hit)
        and identical(hit, seen.hit)
    }
  }

  // Nothing is ever seen through something nearer.
  claim if result is some(seen) {
    every target in @targets {
      if target.hit(ray) is some(hit) { seen.hit.depth <= hit.depth }
    }
  }

  var nearest: Seen? = none
  for target in @targets {
    if not (target.slopes.0 <= ray.slope <= target.slopes.1) { continue }
    hit = target.part.shape.hit(ray) else continue
    if nearest is some(seen) and seen.hit.depth <= hit.depth { continue }
    nearest = Seen { lane: target.lane, part: target.part, hit }
  }

  nearest
}

// Whether this column shows that a boat has reached the line: its hull is there, and a whole pixel
// is of that hull or its crew. A paddle shows nothing, since it can be ahead of the bow.
pub fn Scene.shows_boat(self, boat: Kayak, column: Int) -> Bool {
  if boat.hull_slice(column) is none { return false }

  view = @view(column)
  any row in 0..@camera.rows {
    @rays(row).all(
      ray => view.cast(ray) is some(seen) and seen.lane == boat.lane and not seen.part.is_paddle()
    )
  }
}
