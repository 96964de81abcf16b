const whole = Part { angle: 90, distance: 500, radius: 200, middle: 300, bottom: 100, top: 500 }

test "a whole bubble is a circle round its middle" {
  camera = Camera { tilt: 30.0, focus: 300.0 }
  for point in camera.outline_of(whole) {
    expect point.x.hypot(point.y - 250.0).is_near(200.0, 0.001)
  }
}

test "the upper half of a bubble is a dome, whose base is a squashed circle" {
  camera = Camera { tilt: 30.0, focus: 300.0 }
  heights = camera.outline_of(Part { ..whole, bottom: 300 }).map(point => point.y - 250.0)
  expect heights.any(y => y.is_near(-200.0, 0.001)) and heights.any(y => y.is_near(100.0, 0.001))
  expect heights.all(y => -200.001 < y < 100.001)
}
