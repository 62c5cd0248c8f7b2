import ../rules/plots { Plot }
import ../rules/tower { Tower }
import ./sketch { color_on }

test "the pendulum hangs straight down from a tower that leans to either side" {
  (plot, hook_x) = each((Plot.meadow, 10.0), (Plot.harbor, -11.2))
  stance = Stance.of(Tower(plot.ground(), 0))
  var sketch = Sketch()
  Pendulum(stance.angle).sketch(edit sketch, stance)
  top = stance.place(hook)
  expect (top.x - F32(hook_x)).abs() < 0.3 and color_on(sketch, top + vec2(0, 85)) == wire
}

test "the pendulum swings past a new lean, and then settles on it, even in long steps" {
  var pendulum = Pendulum(0), farthest: F32 = 0
  for _ in 0..40 {
    pendulum.follow(0.1, 0.8)
    farthest = max(farthest, pendulum.angle)
  }

  expect 0.12 < farthest < 0.2 and (pendulum.angle - 0.1).abs() < 0.0001
}
