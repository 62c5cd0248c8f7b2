test "the pendulum swings past a new lean, and then settles on it, even in long steps" {
  var pendulum = Pendulum(0), farthest: F32 = 0
  for _ in 0..40 {
    pendulum.follow(0.1, 0.8)
    farthest = max(farthest, pendulum.reading)
  }

  expect 0.12 < farthest < 0.2 and (pendulum.reading - 0.1).abs() < 0.0001
}
