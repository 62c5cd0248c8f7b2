// The drilling rig, its auger, and the cart of spoil buckets that it tows. They're sketched facing
// right, from the point on the lawn below the auger's pivot.
import shading { Vec2, direction, fract, mix, sin, smoothstep, srgb, vec2 }
import ../rules/drill { Drill }
import ../rules/grid { Spot }
import ../rules/ground { bucket_count, grains_per_bucket }
import ./sketch { Sketch }
import ./view

const paint = srgb(0xffb81c)
const iron = srgb(0x272c36)
const steel = srgb(0xe4ecf4)
const tin = srgb(0x8ea4b8)
const timber = srgb(0x8a5a34)
const glass = srgb(0xa8dcf0)
const motor = srgb(0xe8542c)

pub const pivot = vec2(0, view.y_of_row(drill.pivot_row))
const pivot_distance = F32(drill.pivot_distance)
const parked_length: F32 = 6

// `side` is -1 on the left of the tower and 1 on its right. The auger dips by the angle `slant`.
pub data Rig { side: F32, slant: F32, length: F32, is_turning: Bool }

// `tick_part` is how much of the next tick has passed, which keeps the motion smooth.
pub fn Rig.of(machine: Drill, tick_part: F64) -> Rig {
  progress = smoothstep(0, 1, F32((F64(machine.elapsed) + tick_part) / F64(machine.phase.ticks)))
  swung: F32 = if machine.phase is :driving | :swinging | :driving_back | :swinging_back {
    progress
  } else {
    1
  }

  slid: F32 = match machine.phase {
    :sliding_in => progress
    :biting => 1
    :sliding_out | :sliding_back => 1 - progress
    else => 0
  }

  (from, to) = (reach_to(machine.move.from), reach_to(machine.move.to))
  Rig {
    side: mix(side_of(machine.move.from), side_of(machine.move.to), swung),
    slant: mix(from.y.atan2(from.x), to.y.atan2(to.x), swung),
    length: mix(parked_length, to.length(), slid),
    is_turning: slid > 0,
  }
}

// After a fall the drill's own clock has stopped, so this pulls the auger out in the picture.
pub fn Rig.withdrawn(self, days: F32) -> Rig {
  Rig { ..self, length: max(@length - days * 60, parked_length), is_turning: false }
}

fn side_of(spot: Spot) -> F32 { F32(grid.sign_of(spot.side())) }

// From the pivot to a spot, as the rig faces it.
fn reach_to(spot: Spot) -> Vec2 {
  target = view.center_of(spot)
  vec2(pivot_distance - target.x.abs(), target.y) - pivot
}

// The rig drives round the back of the tower, so it looks narrower on the way.
pub fn Rig.place(self, at: Vec2) -> Vec2 { vec2(@side * (pivot_distance - at.x), at.y) }

fn Rig.take_up(self, edit sketch: Sketch) { sketch.move_to(@place(Vec2.zero()), stretch: -@side) }

// The middle of a bucket's floor. They stand on two shelves.
fn bucket_floor(bucket: Int) -> Vec2 {
  vec2(-17.5 - F32(bucket % 4) * 8.6, -5.2 - F32(bucket / 4) * 9.4)
}

// Where the grain lies that was taken after `earlier` others.
pub fn place_in_bucket(earlier: Int) -> Vec2 {
  within = earlier % grains_per_bucket
  (layer, across) = (F32(within / 8), F32(within % 8) - 3.5)
  bucket_floor(earlier / grains_per_bucket)
    + vec2(across * (0.66 + layer * 0.025), -0.7 - layer * 0.85)
}

pub fn Rig.sketch_body(self, edit sketch: Sketch, time: F32) {
  @take_up(edit sketch)
  sketch_cart(edit sketch)
  shake = vec2(0, if @is_turning { sin(time * 70) * 0.12 } else { 0 })
  sketch.rod(vec2(-9, -9), vec2(-9, -14), 0.4, iron)
  sketch.box(vec2(-3.5, -6.2) + shake, vec2(14, 5), paint, rounding: 1)
  sketch.box(vec2(-5.2, -11) + shake, vec2(6, 6.4), paint, rounding: 1, taper: 0.14)
  sketch.box(vec2(-5.2, -11.3) + shake, vec2(4, 3.4), glass, rounding: 0.6, taper: 0.14)
  sketch.box(vec2(-3, -1.9), vec2(17, 3.8), iron, rounding: 1.9)
  for wheel in 0..5 { sketch.disc(vec2(F32(wheel) * 3.25 - 9.5, -1.9), 1.05, tin) }

  for puff in 0..5 {
    age = fract(time * 0.6 + F32(puff) / 5)
    sketch.opacity = (1 - age) * (if @is_turning { 0.55 } else { 0.22 })
    sketch.disc(vec2(-9 - age * age * 5, -15 - age * 11), 0.5 + age * 1.8, steel)
  }

  sketch.opacity = 1
}

// The buckets are cut away, like the ground, so that their grains show.
fn sketch_cart(edit sketch: Sketch) {
  sketch.rod(vec2(-14, -4), vec2(-9, -4), 0.35, iron)
  for x in [-48.0, -12.8] { sketch.box(vec2(F32(x), -9), vec2(0.8, 11), timber) }
  for y in [-4.2, -13.6] {
    sketch.box(vec2(-30.4, F32(y)), vec2(36.4, 1.1), timber, rounding: 0.3)
  }

  for x in [-42.0, -19.0] {
    sketch.disc(vec2(F32(x), -2.1), 2.1, iron)
    sketch.disc(vec2(F32(x), -2.1), 0.9, paint)
  }

  for bucket in 0..bucket_count {
    floor = bucket_floor(bucket)
    sketch.box(floor - vec2(0, 3.2), vec2(8.2, 7.4), tin, rounding: 0.4, taper: -0.2)
    sketch.box(floor - vec2(0, 3.45), vec2(7.1, 6.9), iron.mix(tin, 0.12), taper: -0.2)
    sketch.rod(floor + vec2(-4, -6.9), floor + vec2(4, -6.9), 0.25, steel)
  }
}

pub fn Rig.sketch_auger(self, edit sketch: Sketch, time: F32) {
  @take_up(edit sketch)
  (along, across) = (direction(@slant), direction(@slant).perpendicular())
  tip = pivot + along * @length
  sketch.rod(pivot, tip, 0.62, iron)
  sketch.rod(pivot, tip, 0.26, tin)

  // The flights of the screw seem to climb the rod as it turns.
  var from_tip: F32 = 1.5 * (if @is_turning { 1 + fract(time * 7) } else { 1 })
  while from_tip < @length {
    (middle, half) = (tip - along * from_tip, across * 0.7 + along * 0.35)
    sketch.rod(middle - half, middle + half, 0.2, steel)
    from_tip += 1.5
  }

  sketch.rod(tip - along, tip, 0.7, steel)
  sketch.rod(pivot - along * 9, pivot + along * 3.5, 1.15, iron)
  sketch.rod(pivot - along * 8.6, pivot + along * 3.1, 0.7, motor)
  sketch.disc(pivot, 1.5, iron)
  sketch.disc(pivot, 0.7, steel)
}
