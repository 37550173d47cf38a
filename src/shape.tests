const level = Ray { eye_height: 1.0, slope: 0.0 }

test "a ray stops at the near side of a ball" {
  hit = upright(vec3(0.0, 10.0, 1.0), vec3(0.5, 0.5, 0.5)).hit(level) else panic("it's in the way")
  expect hit == Hit { depth: 9.5, normal: vec3(0.0, -1.0, 0.0) }
}

test "a shape that's short of the line isn't seen" {
  ball = upright(vec3(-0.51, 10.0, 1.0), vec3(0.5, 0.5, 0.5))
  expect ball.hit(level) is none
  expect not ball.bounds().is_on_line()
}

test "the water hides what's under it" {
  ball = upright(vec3(0.0, 10.0, -1.0), vec3(0.5, 0.5, 0.5))
  expect ball.hit(Ray { eye_height: 1.0, slope: -0.2 }) is none
}

// The model: walk along the ray a millimeter at a time, until the point is inside.
fn walk_in(ray: Ray, is_inside: fn(Vec) -> Bool) -> F64? {
  for millimeters in 8000..12_000 {
    point =
      vec3(0.0, F64(millimeters) / 1000.0, ray.eye_height + ray.slope * F64(millimeters) / 1000.0)
    if is_inside(point) { return point.y }
  }

  none
}

fn expect_matches_walk(shape: Shape, is_inside: fn(Vec) -> Bool) {
  (lowest, highest) = shape.bounds().slopes(3.0)
  var hits = 0
  for step in 0..200 {
    ray = Ray { eye_height: 3.0, slope: -0.25 + F64(step) * 0.001 }
    walked = walk_in(ray, is_inside)
    expect (shape.hit(ray) is none) == (walked is none)
    hit = shape.hit(ray) else continue
    expect walked is some(depth) and (depth - hit.depth).abs() <= 0.001
    expect lowest <= ray.slope <= highest
    expect is_inside(ray.at(hit.depth) - hit.normal * 0.0001)
    expect not is_inside(ray.at(hit.depth) + hit.normal * 0.0001)
    hits += 1
  }

  expect hits > 0
}

test "a slanted rod is hit on its side and on its round ends" {
  from = vec3(each(-0.5, -0.1, 0.13), 9.5, 1.0)
  to = vec3(each(0.0, 0.1, 0.7), 10.2, 1.9)
  expect_matches_walk(rod(from, to, 0.2), point => {
    along = ((point - from).dot(to - from) / (to - from).length_squared()).clamp(0.0, 1.0)
    (point - from.mix(to, along)).length() <= 0.2
  })
}

test "a tilted ellipsoid is hit where it is" {
  center = vec3(each(0.0, 0.2), 10.0, 1.5)
  axes = [vec3(0.3, 0.0, 0.4), vec3(0.0, 0.1, 0.0), vec3(-0.16, 0.0, 0.12)]
  expect_matches_walk(:ellipsoid(Ellipsoid { center, axes }), point => {
    v = point - center
    vec3((0.6 * v.x + 0.8 * v.z) / 0.5, v.y / 0.1, (0.6 * v.z - 0.8 * v.x) / 0.2).length() <= 1.0
  })
}
