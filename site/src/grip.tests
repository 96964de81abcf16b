fn pointer_at(degrees: F64, reach: F64 = 80.0) -> PointerEvent {
  angle = degrees.to_radians()
  PointerEvent {
    x: 100.0 + reach * angle.cos(),
    y: 100.0 + reach * angle.sin(),
    width: 200.0,
    height: 200.0,
  }
}

test "small moves add up to a notch" {
  var grip = Grip(pointer_at(0.0))
  expect grip.follow(pointer_at(5.0)) == 0
  expect grip.follow(pointer_at(10.0)) == 1
  expect grip.slack.is_near(-5.0, 0.001)
}

test "passing nine o'clock doesn't spin the slice" {
  var grip = Grip(pointer_at(165.0))
  expect grip.follow(pointer_at(195.0)) == 2
}

test "passing through the middle doesn't either" {
  var grip = Grip(pointer_at(0.0))
  expect grip.follow(pointer_at(90.0, reach: 2.0)) == 0
  expect grip.follow(pointer_at(180.0)) == 0
  expect grip.follow(pointer_at(165.0)) == -1
}
