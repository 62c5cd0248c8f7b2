import ../rules/plots { Plot }
import ./sketch { color_on }

fn is_marked(job: Works, spot: Spot) -> Bool {
  var sketch = Sketch()
  sketch_aims(edit sketch, job, none, 0)
  color_on(sketch, view.center_of(spot) + vec2(1.6, 0)) is not none
    or color_on(sketch, view.center_of(spot) + vec2(2.6, 0)) is not none
}

test "a new game invites a bite at the drill's aim" {
  job = Works(each(Plot.meadow, Plot.harbor, Plot.marsh))
  expect job.aim_for(job.drill.aim()) is some(aim) and is_marked(job, aim)
}

test "a first bite that's called off loses its ring, and isn't then offered as a good place" {
  stray = Spot { column: 124, row: 34 }
  var job = Works(:meadow)
  job.obey(:bite(stray))
  expect is_marked(job, stray)

  // The order is waiting, or the rig is driving round, or the auger is sliding in.
  for _ in 0..each(0, 20, 48) { job.step() }
  job.obey(:stop_drill)
  for _ in 0..60 {
    expect not is_marked(job, stray)
    job.step()
  }
}
