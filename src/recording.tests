fn faded_gains(rate: Rate, size: Int) -> List<F64> {
  faded = Recording.new(rate, size, _ => Frame { left: 1.0, right: -0.5 }).faded()
  expect faded.frames.all(frame => frame.right == -0.5 * frame.left)
  faded.frames.map(frame => F64(frame.left))
}

test "the first and last 2 ms fade linearly, and the rest is left alone" (rate: Rate) {
  size = rate / 100
  gains = faded_gains(rate, size)
  expect gains == gains.reversed()
  for index in 0..size / 2 {
    milliseconds = 1000.0 * F64(index) / F64(rate)
    expect gains[index].is_near(min(milliseconds / 2.0, 1.0), 1e-7)
  }
}

test "in a very short recording, the fades meet in the middle" {
  expect faded_gains(8000, 1) == [0.0]
  expect faded_gains(8000, 2) == [0.0, 0.0]
  expect faded_gains(8000, 5) == [0.0, 0.0625, 0.125, 0.0625, 0.0]
}
