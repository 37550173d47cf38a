// A paddler and a paddle, posed at one moment of the stroke.
import math { tau }
import vectors { vec3 }
import ./shape { Ellipsoid, Shape, Vec, rod, upright }

// Nothing of a paddler's goes further than this from the seat: along the course, to a side, or up.
pub const reach = vec3(1.45, 1.0, 1.5)

pub type Material = hull | cockpit | vest | skin | cap | shaft | blade

pub data Part { shape: Shape, material: Material }

pub fn Part.is_paddle(self) -> Bool { @material is :shaft | :blade }

// The paddle sweeps a cone around the hands. Each blade drops into the water well forward, is
// pulled back to the hip, and swings forward overhead while the other one pulls. This returns the
// direction from the middle of the shaft to the blade on the far side.
fn shaft_direction(cycles: F64) -> Vec {
  angle = tau * cycles
  vec3(0.75 * (angle - 0.45).cos(), 0.5, -0.85 * angle.sin()).normalize_or_zero()
}

fn blade(center: Vec, along: Vec) -> Shape {
  // The shaft never points straight across the boat, so the blade turns smoothly and never flips.
  upright_edge = along.cross(vec3(0.0, 1.0, 0.0)).normalize_or_zero()
  across = upright_edge * 0.8 + along.cross(upright_edge) * 0.6
  :ellipsoid(Ellipsoid { center, axes: [along * 0.25, across * 0.09, along.cross(across) * 0.02] })
}

// `seat` is on the deck, and `cycles` counts pairs of strokes, one on each side.
pub fn add_parts(edit parts: List<Part>, seat: Vec, cycles: F64) {
  along = shaft_direction(cycles)
  grip = seat + vec3(0.48, 0.0, 0.46)
  parts.extend([
    Part {
      shape: upright(seat - vec3(0.0, 0.0, 0.03), vec3(0.36, 0.15, 0.08)),
      material: :cockpit,
    },
    Part {
      shape: rod(seat + vec3(0.0, 0.0, 0.1), seat + vec3(0.07, 0.0, 0.37), 0.155),
      material: :vest,
    },
    Part { shape: upright(seat + vec3(0.13, 0.0, 0.63), vec3(0.1, 0.08, 0.115)), material: :skin },
    Part { shape: upright(seat + vec3(0.125, 0.0, 0.69), vec3(0.11, 0.09, 0.075)), material: :cap },
    Part { shape: upright(seat + vec3(0.23, 0.0, 0.675), vec3(0.08, 0.07, 0.015)), material: :cap },
    Part { shape: rod(grip - along * 0.65, grip + along * 0.65, 0.017), material: :shaft },
  ])

  for side in [-1.0, 1.0] {
    shoulder = seat + vec3(0.08 + 0.1 * side * along.x, 0.17 * side, 0.44)
    hand = grip + along * (0.35 * side)

    // The nearer the hand is to the shoulder, the more the elbow bends.
    bend = max(0.33 * 0.33 - (hand - shoulder).length_squared() / 4.0, 0.0).sqrt()
    elbow = shoulder.mix(hand, 0.5) + vec3(0.0, 0.5 * side, -0.7) * bend
    parts.extend([
      Part { shape: rod(shoulder, elbow, 0.05), material: :skin },
      Part { shape: rod(elbow, hand, 0.039), material: :skin },
      Part { shape: blade(grip + along * (0.83 * side), along), material: :blade },
    ])
  }
}
