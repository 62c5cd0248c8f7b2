import random
import ../rules/footing { Footing }
import ../rules/plots { Plot }
import ./sketch { color_on }

test "at each bite, the auger is drawn with its tip at the place that's bitten" (wanted: Spot) {
  ground = Plot.meadow.ground()
  aim = drill.reachable(ground, Footing.on(ground), wanted) else panic("nothing is in reach")
  var machine = Drill(Spot { column: 80, row: 23 }), sketch = Sketch()
  machine.order(aim)
  while machine.step() is none {}
  rig = Rig.of(machine, 0.0)
  rig.sketch_auger(edit sketch, 0)

  tip = view.center_of(aim)
  onward = (tip - rig.place(pivot)).normalize_or_zero()
  expect color_on(sketch, tip) == steel and color_on(sketch, tip + onward) is none
}

const aims = [
  Spot { column: 80, row: 23 },
  Spot { column: 100, row: 50 },
  Spot { column: 124, row: 34 },
]

fn are_alike(a: Rig, b: Rig) -> Bool {
  [a.side - b.side, a.slant - b.slant, a.length - b.length].all(gap => gap.abs() < 0.001)
}

test "however it's sent and stopped, the rig never jumps, or moves with its auger in the ground" (
  seed: u32,
) {
  var machine = Drill(aims[0]), rng = random.new(seed)
  for _ in 0..2000 {
    before = copy machine
    if rng.below(20) == 0 { machine.stop() }
    if rng.below(15) == 0 { machine.order(aims[rng.below(3)]) }
    expect [0.0, 0.5, 1.0].all(part => Rig.of(machine, part) == Rig.of(before, part))

    (start, end) = (Rig.of(machine, 0.0), Rig.of(machine, 1.0))
    if max(start.length, end.length) > parked_length {
      expect (start.side, start.slant) == (end.side, end.slant)
    }

    _ = machine.step()
    expect are_alike(Rig.of(machine, 0.0), end)
  }
}

test "an auger that's stopped as it slides in goes no deeper after that tick, and comes right out" {
  var machine = Drill(aims[0])
  machine.order(aims[1])
  for _ in 0..each(4..11) { _ = machine.step() }
  machine.stop()
  var length = Rig.of(machine, 1.0).length
  expect length > parked_length
  for _ in 0..8 {
    expect machine.step() is none and Rig.of(machine, 0.5).length <= length
    length = Rig.of(machine, 0.5).length
  }

  expect length == parked_length
}

test "each of the 480 grains of spoil has a place of its own, inside its bucket" {
  places = List.filled_by(480, earlier => place_in_bucket(earlier))
  for earlier, place in places {
    within = place - bucket_floor(earlier / 60)
    expect within.x.abs() < 3.2 and -6.9 < within.y < 0
    expect places.count(other => (other - place).length() < 0.5) == 1
  }
}
