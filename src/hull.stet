// The shape of a hull, as the slice that the finish line cuts through it.
import vectors { vec3 }
import ./race { Hull }
import ./shape { Bounds, Shape }

// A bow that came to a point would be too thin to see as it reached the line, so its tip is blunt.
const tip_height = 0.07
const tip_half_width = 0.012

const keel = -0.1

// A raked bow's tip is this many times as high as the deck, and no part of any hull is higher.
const rake = 1.3

// The heights of a slice's top and bottom.
data Profile { top: F64, bottom: F64 }

Profile is vector

fn Profile.toward(self, other: Profile, share: F64) -> Profile { self + (other - self) * share }

// Rises from 0 to 1 along a quarter circle, and then stays at 1.
fn rounded(share: F64) -> F64 { (1.0 - (1.0 - min(share, 1.0)).powi(2)).sqrt() }

fn profile(hull: Hull, behind_bow: F64, fullness: F64) -> Profile {
  length = F64(hull.length)
  height = F64(hull.height)
  body = Profile { top: height * (0.75 + 0.25 * fullness), bottom: keel }
  front = match hull.nose {
    :plumb => body
    :raked => {
      tip = Profile { top: rake * height, bottom: rake * height - tip_height }
      tip.toward(body, 1.0 - (1.0 - min(behind_bow / (0.25 * length), 1.0)).powi(2))
    }
    :round => {
      tip = Profile { top: (height + tip_height) / 2.0, bottom: (height - tip_height) / 2.0 }
      tip.toward(body, rounded(behind_bow / 0.4))
    }
  }

  stern = Profile { top: 0.3 * height, bottom: keel }
  stern.toward(front, rounded((length - behind_bow) / (0.15 * length)))
}

// Returns the slice that's this many meters behind the bow's tip, or none if that's off the boat.
pub fn slice(hull: Hull, lane_center: F64, behind_bow: F64) -> Shape? {
  claim if behind_bow <= -1e-9 { result is none }

  along = behind_bow / F64(hull.length)
  if not (0.0 <= along <= 1.0) { return none }

  fullness = 4.0 * along * (1.0 - along)
  half_width = tip_half_width + (F64(hull.beam) / 2.0 - tip_half_width) * fullness.pow(0.8)
  Profile { top, bottom } = profile(hull, behind_bow, fullness)

  // It's centered on the line, so its size along the course makes no difference.
  center = vec3(0.0, lane_center, (top + bottom) / 2.0)
  shape.upright(center, vec3(1.0, half_width, (top - bottom) / 2.0))
}

// Returns a box on the line that holds all that's above the water of any slice.
pub fn envelope(hull: Hull, lane_center: F64) -> Bounds {
  half_beam = F64(hull.beam) / 2.0
  Bounds {
    low: vec3(0.0, lane_center - half_beam, 0.0),
    high: vec3(0.0, lane_center + half_beam, rake * F64(hull.height)),
  }
}
