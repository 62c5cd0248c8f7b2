import ../rules/footing { Footing }
import ../rules/plots { Plot }
import ./sketch { color_on }

test "at each bite, the auger is drawn with its tip at the place that's bitten" (wanted: Spot) {
  ground = Plot.meadow.ground()
  aim = drill.reachable(ground, Footing.on(ground), wanted) else panic("nothing is in reach")
  var machine = Drill(Spot { column: 80, row: 23 }), sketch = Sketch()
  machine.order(aim)
  while machine.step() is none {}
  rig = Rig.of(machine, 0.0)
  rig.sketch_auger(edit sketch, 0)

  tip = view.center_of(aim)
  onward = (tip - rig.place(pivot)).normalize_or_zero()
  expect color_on(sketch, tip) == steel and color_on(sketch, tip + onward) is none
}

test "each of the 480 grains of spoil has a place of its own, inside its bucket" {
  places = List.filled_by(480, earlier => place_in_bucket(earlier))
  for earlier, place in places {
    within = place - bucket_floor(earlier / 60)
    expect within.x.abs() < 3.2 and -6.9 < within.y < 0
    expect places.count(other => (other - place).length() < 0.5) == 1
  }
}
