// Develops the picture: one column of pixels for each instant, with time running to the right.
import shading { Rgb, noise, srgb, vec2 }
import vectors { vec3 }
import ./film { Film }
import ./palette
import ./scene { Scene, Seen, View }
import ./shape { Ray }
import ./track

const deep_water = srgb(0x0d3442)
const bright_water = srgb(0x2a6470)
const lane_line = srgb(0x6c9ba0)
const sky = srgb(0x9db4bd)
const carbon = srgb(0x1b1d22)
const shaft = srgb(0xb9bec4)
const skins = [srgb(0xe9b48f), srgb(0x8d5a3b), srgb(0xc98f62), srgb(0xf1c7a8), srgb(0x6b4430)]

const sun = vec3(0.25, -0.55, 0.797)
const glint = vec3(0.15, -0.83, 0.537)  // halfway between the sun and the camera

fn paint(seen: Seen) -> Rgb {
  team = srgb(palette.lane_color(seen.lane))
  match seen.part.material {
    :hull | :cap => team
    :vest => team * 0.45
    :blade => team.mix(shading.white, 0.25)
    :cockpit => carbon
    :shaft => shaft
    :skin => skins[seen.lane % skins.size]
  }
}

fn lit(seen: Seen) -> Rgb {
  normal = seen.hit.normal
  diffuse = 0.2 + 0.12 * normal.z + 0.8 * max(normal.dot(sun), 0.0)
  gloss = if seen.part.material is :hull { 0.3 * max(normal.dot(glint), 0.0).powi(60) } else { 0.0 }
  paint(seen) * F32(diffuse) + shading.gray(F32(gloss))
}

// The camera looks at the same water all the time, so it comes out as level streaks, which drift
// only as the ripples move. `y` is where the ray comes down.
fn water(world: Scene, y: F64, ripple: F32) -> Rgb {
  color = deep_water.mix(bright_water, 0.6 * ripple + 0.4 * noise(vec2(F32(y * 0.7), 0.0)))
  lanes = (y - F64(world.camera.distance)) / world.lane_width
  is_lane_line = lanes > -0.5 and (lanes - lanes.round()).abs() * world.lane_width < 0.035
  if is_lane_line { color.mix(lane_line, 0.35) } else { color }
}

// One column's sights, direct and in the water.
data Exposure { seconds: F64, view: View, reflection: View }

fn Exposure.color(self, world: Scene, ray: Ray) -> Rgb {
  if @view.cast(ray) is some(seen) { return lit(seen) }
  if ray.slope >= 0.0 { return sky }

  y = -ray.eye_height / ray.slope
  ripple = noise(vec2(F32(y * 5.0), F32(@seconds * 1.5)))
  surface = water(world, y, ripple)
  bounced = Ray { eye_height: -ray.eye_height, slope: -ray.slope }
  mirrored = @reflection.cast(bounced) else return surface

  // A reflection is kept faint, so that nobody takes it for a bow.
  strength = (0.03 + 0.11 * ripple) / F32(1.0 + 4.0 * bounced.at(mirrored.hit.depth).z)
  (surface * 0.7).mix(lit(mirrored), strength)
}

// Each pixel has red in its low byte. They're stored a column at a time.
pub type Strip { pub readonly film: Film, pub readonly rows: Int, pixels: List<u32> }

// `x` counts from the picture's left-hand edge.
pub fn Strip.pixel(self, x: Int, row: Int) -> u32 { @pixels[x * @rows + row] }

pub fn develop(world: Scene, film: Film) -> Strip {
  rows = world.camera.rows
  var pixels = List.filled(film.width() * rows, u32(0))
  pixels.parallel_chunks(rows, (start, edit line) => {
    column = film.first + start / rows
    exposure = Exposure {
      seconds: track.seconds_at(world.camera, column),
      view: world.view(column),
      reflection: world.reflection(column),
    }

    for row, edit pixel in line {
      var light = shading.black
      for ray in world.rays(row) { light += exposure.color(world, ray) }
      pixel = (light / F32(scene.rays_per_row)).opaque().to_packed()
    }
  })

  Strip { film, rows, pixels }
}
