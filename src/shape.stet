// The solids that boats and paddlers are made of, and where a ray meets them. Lengths are in
// meters: x runs down the course with the finish line at 0, y away from the camera, and z up from
// the water.
import vectors { vec3 }

pub type Vec = vectors.Vec3<F64>

// The camera sees only the finish line, so a ray's x is always 0.
pub data Ray { eye_height: F64, slope: F64 }

fn Ray.origin(self) -> Vec { vec3(0.0, 0.0, @eye_height) }

// One step along this is one meter of y, so a distance along a ray is a y.
fn Ray.direction(self) -> Vec { vec3(0.0, 1.0, @slope) }

pub fn Ray.at(self, depth: F64) -> Vec { @origin() + @direction() * depth }

pub data Hit { depth: F64, normal: Vec }

// Each axis goes from the center to the surface, and they're at right angles.
pub data Ellipsoid { center: Vec, axes: [Vec; 3] }

// A cylinder with round ends.
pub data Rod { from: Vec, to: Vec, radius: F64 }

pub type Shape = ellipsoid(Ellipsoid) | rod(Rod)

pub fn upright(center: Vec, radii: Vec) -> Shape {
  axes = [vec3(radii.x, 0.0, 0.0), vec3(0.0, radii.y, 0.0), vec3(0.0, 0.0, radii.z)]
  :ellipsoid(Ellipsoid { center, axes })
}

pub fn rod(from: Vec, to: Vec, radius: F64) -> Shape { :rod(Rod { from, to, radius }) }

// Returns the t at which `start + step * t` first comes within `radius` of the origin.
fn entry(start: Vec, step: Vec, radius: F64) -> F64? {
  speed = step.length_squared()
  if speed == 0.0 { return none }

  closest = -start.dot(step) / speed
  spare = radius * radius - (start + step * closest).length_squared()
  if spare < 0.0 { none } else { closest - (spare / speed).sqrt() }
}

// Changes a vector to the coordinates in which the ellipsoid is a ball of radius 1.
fn Ellipsoid.to_ball(self, v: Vec) -> Vec {
  [a, b, c] = @axes
  vec3(v.dot(a) / a.dot(a), v.dot(b) / b.dot(b), v.dot(c) / c.dot(c))
}

fn Ellipsoid.hit(self, ray: Ray) -> Hit? {
  depth = try entry(@to_ball(ray.origin() - @center), @to_ball(ray.direction()), 1.0)
  [a, b, c] = @axes
  on_ball = @to_ball(ray.at(depth) - @center)
  outward = a * (on_ball.x / a.dot(a)) + b * (on_ball.y / b.dot(b)) + c * (on_ball.z / c.dot(c))
  Hit { depth, normal: outward.normalize_or_zero() }
}

fn Rod.hit(self, ray: Ray) -> Hit? {
  length = (@to - @from).length()
  axis = (@to - @from).normalize_or_zero()
  start = ray.origin() - @from
  step = ray.direction()

  // A ray that misses the endless cylinder misses the ends too.
  var depth = try entry(start - axis * start.dot(axis), step - axis * step.dot(axis), @radius)
  along = (start + step * depth).dot(axis)
  core = @from + axis * along.clamp(0.0, length)
  if not (0.0 <= along <= length) { depth = try entry(ray.origin() - core, step, @radius) }
  Hit { depth, normal: (ray.at(depth) - core) / @radius }
}

// Returns where the ray enters the shape, unless the water stops it first.
pub fn Shape.hit(self, ray: Ray) -> Hit? {
  claim if result is some(found) { not found.depth.is_nan() }

  hit = try match self {
    :ellipsoid(ellipsoid) => ellipsoid.hit(ray)
    :rod(rod) => rod.hit(ray)
  }

  if ray.at(hit.depth).z >= 0.0 { hit } else { none }
}

// The smallest box around a shape.
pub data Bounds { low: Vec, high: Vec }

pub fn Shape.bounds(self) -> Bounds {
  match self {
    :ellipsoid(ellipsoid) => {
      [a, b, c] = ellipsoid.axes
      reach = (a * a + b * b + c * c).map(F64.sqrt)
      Bounds { low: ellipsoid.center - reach, high: ellipsoid.center + reach }
    }
    :rod(rod) => {
      reach = vec3(rod.radius, rod.radius, rod.radius)
      Bounds { low: rod.from.min(rod.to) - reach, high: rod.from.max(rod.to) + reach }
    }
  }
}

pub fn Bounds.is_on_line(self) -> Bool { @low.x <= 0.0 <= @high.x }

// Returns the lowest and highest slopes at which a ray from this height can meet the box.
pub fn Bounds.slopes(self, eye_height: F64) -> (F64, F64) {
  below = @low.z - eye_height
  above = @high.z - eye_height
  (min(below / @low.y, below / @high.y), max(above / @low.y, above / @high.y))
}
