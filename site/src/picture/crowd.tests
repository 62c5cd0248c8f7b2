import ../rules/plots { Plot }
import ./sketch { visible_places }

test "the lawn is clear before any tower falls" {
  var works = Works(each(Plot.meadow, Plot.harbor, Plot.marsh)), crowd = Crowd()
  expect crowd.stroller(0, 0).feet.x.abs() < 190
  while not works.tower.has_fallen() {
    works.step()
    crowd.follow(works, 0.05)
  }

  for k in 0..20 { expect crowd.stroller(k, 0).feet.x.abs() > 200 }
  expect crowd.joy == 0
}

test "the swifts keep near the belfry while all is calm" (tick: u16) {
  var sketch = Sketch()
  Crowd().sketch_birds(edit sketch, vec2(10, -126), F32(tick) / 20)
  wings = visible_places(sketch)
  expect not wings.is_empty() and wings.all(at => (at.x - 10).abs() < 75 and -126 < at.y < -60)
}
