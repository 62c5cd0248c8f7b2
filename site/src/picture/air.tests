import ./sketch { visible_places }

test "snow falls all over the sky in winter, and nothing falls in summer" {
  var winter = Sketch(), later = Sketch(), summer = Sketch()
  sketch_flakes(edit winter, Season.after(182, :meadow), 182)
  sketch_flakes(edit later, Season.after(182, :meadow), 182.1)
  sketch_flakes(edit summer, Season.after(0, :meadow), 0)
  flakes = visible_places(winter)
  expect flakes.count(at => at.x < -100) > 40 and flakes.count(at => at.x > 100) > 40
  expect flakes.all(at => at.y < 0) and visible_places(later)[0].y > flakes[0].y
  expect visible_places(summer).is_empty()
}

test "fireworks burst in the sky on both sides, but only for a joyful crowd" (tick: u16) {
  var glad = Sketch(), glum = Sketch()
  sketch_fireworks(edit glad, 1, F32(tick) / 20)
  sketch_fireworks(edit glum, 0, F32(tick) / 20)
  places = visible_places(glad)
  expect places.any(at => at.x < -30) and places.any(at => at.x > 30)
  expect places.all(at => at.y < -30) and visible_places(glum).is_empty()
}
