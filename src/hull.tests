import ./race { Nose }

fn bounds(hull: Hull, behind_bow: F64) -> shape.Bounds {
  (slice(hull, 10.0, behind_bow) else panic("that's on the boat")).bounds()
}

test "a hull runs from the tip of its bow for exactly its length" (hull: Hull) {
  expect slice(hull, 10.0, -0.000_000_1) is none
  expect slice(hull, 10.0, 0.0) is not none
  expect slice(hull, 10.0, F64(hull.length)) is not none
  expect slice(hull, 10.0, F64(hull.length) + 0.001) is none
}

test "the middle of a hull has its beam and its height" (hull: Hull) {
  middle = bounds(hull, F64(hull.length) / 2.0)
  expect (middle.high.y - middle.low.y - F64(hull.beam)).abs() < 0.000_001
  expect (middle.high.z - F64(hull.height)).abs() < 0.000_001
}

test "every bow stands well clear of the water" (hull: Hull) {
  tip = bounds(hull, 0.0)
  expect tip.high.z - max(tip.low.z, 0.0) > 0.069
}

test "only a plumb bow reaches the water at its tip" {
  nose = each(Nose.all)
  expect (bounds(Hull { nose }, 0.0).low.z < 0.0) == (nose is :plumb)
}
