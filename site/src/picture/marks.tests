import ../rules/plots { Plot }
import ./sketch { color_on }

fn is_marked(works: Works, spot: Spot) -> Bool {
  var sketch = Sketch()
  sketch_aims(edit sketch, works, none, 0)
  color_on(sketch, view.center_of(spot) + vec2(1.6, 0)) is not none
    or color_on(sketch, view.center_of(spot) + vec2(2.6, 0)) is not none
}

test "a new game invites a bite at the drill's aim" {
  works = Works(each(Plot.meadow, Plot.harbor, Plot.marsh))
  expect works.aim_for(works.drill.aim()) is some(aim) and is_marked(works, aim)
}

test "a first bite that's called off loses its ring, and isn't then offered as a good place" {
  stray = Spot { column: 124, row: 34 }
  var works = Works(:meadow)
  works.obey(:bite(stray))
  expect is_marked(works, stray)

  // The order is waiting, or the rig is driving round, or the auger is sliding in.
  for _ in 0..each(0, 20, 48) { works.step() }
  works.obey(:stop_drill)
  for _ in 0..60 {
    expect not is_marked(works, stray)
    works.step()
  }
}
