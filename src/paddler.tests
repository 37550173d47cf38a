fn posed(cycles: F64) -> List<Part> {
  var parts = List<Part>()
  add_parts(edit parts, vec3(0.0, 0.0, 0.0), cycles)
  parts
}

test "a paddler stays within reach of the seat, all through the stroke" {
  for step in 0..1000 {
    for part in posed(F64(step) / 1000.0) {
      shape.Bounds { low, high } = part.shape.bounds()
      expect -reach.x <= low.x and high.x <= reach.x
      expect -reach.y <= low.y and high.y <= reach.y
      expect high.z <= reach.z
    }
  }
}

test "the blades take turns in the water, and are pulled backward through it" {
  (side, deepest) = each((1, 0.25), (0, 0.75))
  before = posed(deepest - 0.05).filter(part => part.material is :blade)
  after = posed(deepest + 0.05).filter(part => part.material is :blade)
  expect before[side].shape.bounds().low.z < -0.24
  expect before[1 - side].shape.bounds().low.z > 0.5
  expect after[side].shape.bounds().high.x < before[side].shape.bounds().high.x
}

fn blade_edge(cycles: F64) -> Vec {
  :ellipsoid(face) =
    blade(Vec.zero(), shaft_direction(cycles)) else panic("a blade is an ellipsoid")
  face.axes[1]
}

// A sudden twist shows in the picture as a star on the blade.
test "a blade turns smoothly" {
  for step in 0..1000 {
    expect (blade_edge(F64(step + 1) / 1000.0) - blade_edge(F64(step) / 1000.0)).length() < 0.002
  }
}
