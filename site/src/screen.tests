test "the first frame takes no time, and a long gap counts as a quarter of a second" {
  var timer = FrameTimer {}
  expect timer.advance(9000.0) == 0.0
  expect timer.advance(9125.0) == 0.125
  expect timer.advance(60_000.0) == 0.25
  expect timer.advance(60_125.0) == 0.125
}
