// The tower, which follows its bed, and the lead weights that can be stacked against its lean.
import random { Rng }
import ./creep
import ./creep_proofs { has_given_way, has_soft_bed }
import ./footing { Footing, Lean, degree }
import ./grid { Side }
import ./ground { Ground, has_only_shifted }

pub const falling_lean = 8 * degree
pub const most_weights = 6

// The stack is on the right if this is positive, and on the left if it's negative.
pub type Weights = Int where -most_weights <= it <= most_weights

// A weight offsets this much lean in the load on the ground. It also bends the tower back a little,
// but only for as long as it's there.
const pull_per_weight = 450_000
const bend_per_weight = 50_000

// The ground bears this much lean without creeping, and gives up a grain for each `grain_strain`
// that builds up beyond it.
const bearable_lean = degree
const grain_strain = 6_000 * degree

// The tower closes one part in this many of the way to its bed at each tick.
const sluggishness = 16

// `depth` is the row of the middle of the slab's underside.
pub type Tower {
  pub readonly lean: Lean,
  pub readonly depth: F64,
  pub readonly weights: Weights = 0,
  softness: Int,
  strain: Int = 0,
}
  claim 0 <= @softness <= 100 and 0 <= @strain < grain_strain

pub fn Tower.new(ground: Ground, softness: Int) -> Tower {
  proved require 0 <= softness <= 100

  bed = Footing.on(ground)
  Tower { lean: bed.lean(), depth: bed.depth, softness }
}

pub fn Tower.has_fallen(self) -> Bool {
  claim result == (@lean <= -8_000_000 or @lean >= 8_000_000)

  @lean.abs() >= falling_lean
}

pub fn Tower.high_side(self) -> Side {
  if @lean >= 0 { :left } else { :right }
}

pub fn Tower.has_weights_on_low_side(self) -> Bool { @weights * @lean > 0 }

// Weights only go on the high side, so a stack on the low side has to come off first.
pub fn Tower.can_add_weight(self) -> Bool {
  0 <= @weights * grid.sign_of(@high_side()) < most_weights
}

// A weight goes on the side that stands higher, unless that has six or the other side has any.
pub spec fn with_one_more(weights: Int, lean: Int) -> Int {
  if lean >= 0 and -6 < weights <= 0 { return weights - 1 }
  if lean < 0 and 0 <= weights < 6 { return weights + 1 }
  weights
}

pub spec fn with_one_less(weights: Int) -> Int {
  if weights > 0 { weights - 1 } else { min(weights + 1, 0) }
}

pub spec fn differs_only_in_weights(a: Tower, b: Tower) -> Bool {
  identical(a, Tower { ..b, weights: a.weights })
}

pub fn Tower.add_weight(edit self) {
  if @can_add_weight() { @weights += grid.sign_of(@high_side()) }
}

pub fn Tower.lift_weight(edit self) { @weights -= Int(@weights).clamp(-1, 1) }

// The lean that the ground feels, once the weights have offset some of it.
fn load_of(lean: Lean, weights: Weights) -> Int { lean + weights * pull_per_weight }

// How fast the ground is strained, which is how fast the tower creeps.
fn overload(lean: Lean, weights: Weights) -> Int {
  claim weights != 0 or (result == 0) == (-1_000_000 <= lean <= 1_000_000)

  max(load_of(lean, weights).abs() - bearable_lean, 0)
}

// From 4° on, each weight on the high side slows the creep, and even six don't stop it.
pub proof fn weights_buy_time(lean: Lean, fewer: Weights, more: Weights) {
  require 4_000_000 <= lean.abs() <= 8_000_000
  require if lean > 0 { more < fewer <= 0 } else { 0 <= fewer < more }
  claim 0 < overload(lean, more) < overload(lean, fewer)
}

pub fn Tower.step(edit self, edit ground: Ground, edit rng: Rng) {
  proved require not @has_fallen()
  claim has_only_shifted(old ground, ground)

  // The ground only creeps by using up the strain that the overload has built.
  spec built = old @strain + overload(old @lean, old @weights) * old @softness
  claim if built < grain_strain {
    @strain == built and identical(ground, old ground)
  } else {
    @strain == built - grain_strain
  }

  // Strain is never used up for nothing: the bed sinks on the side that bears the load.
  spec loaded = if old @lean + old @weights * 450_000 > 0 { Side.right } else { Side.left }
  claim if built >= grain_strain and has_soft_bed(old ground) {
    has_given_way(old ground, ground, loaded)
  }

  load = load_of(@lean, @weights)
  @strain += overload(@lean, @weights) * @softness
  if @strain >= grain_strain {
    @strain -= grain_strain
    creep.squeeze_out(edit ground, if load > 0 { :right } else { :left }, edit rng)
  }

  bed = Footing.on(ground)
  @lean += (bed.lean() + @weights * bend_per_weight - @lean) / sluggishness
  @depth += (bed.depth - @depth) / F64(sluggishness)
}
