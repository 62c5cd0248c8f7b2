// The fall. The tower tips about its low edge, comes apart from the top down, and lands in a heap.
// This is only a picture: the rules stopped when the lean reached its limit.
import shading { Vec2, direction, random, saturate, sign, srgb, vec2 }
import ./masonry { Block }
import ./sketch { Sketch }
import ./stance { Stance }

const gravity: F32 = 75
const dust = srgb(0xe0d0b4)

// The height of the rubble is kept for each strip of lawn that's this wide.
const strip_width: F32 = 5
const strips = 120

// A block is part of the stump, tips with the tower until a given age, flies, or has landed.
type Fate = standing | tipping(until: F32) | flying(velocity: Vec2, spin: F32) | landed(at_age: F32)

data Piece { block: Block, fate: Fate }

// `stance` is how the tower last stood, and `age` is the time since then.
pub type Ruin { stance: Stance, pub readonly age: F32 = 0, pieces: List<Piece>, heap: List<F32> }

pub fn Ruin.new(stance: Stance) -> Ruin {
  var pieces = List<Piece>()
  for k, block in masonry.blocks(stance) {
    height = -block.home.y
    is_stump = height < 18 + random(k) * 9 - block.home.x * sign(stance.angle) * 0.25
    until = 2.3 - height * 0.006 + random(k + 500) * 0.3
    pieces.push(Piece { block, fate: if is_stump { :standing } else { :tipping(until) } })
  }

  Ruin { stance, pieces, heap: List.filled(strips, F32(0)) }
}

pub fn Ruin.blocks(self) -> List<Block> { @pieces.map(piece => piece.block) }

// Where the part that's still in one piece is now.
pub fn Ruin.tipped(self) -> Stance { tipped(@stance, @age) }

fn tipped(stance: Stance, age: F32) -> Stance {
  hinge = vec2(21 * sign(stance.angle), -18)
  angle = stance.angle + sign(stance.angle) * (0.02 * age + 0.045 * age.powi(3))
  Stance { base: stance.place(hinge) - hinge.rotate(direction(angle)), angle }
}

pub fn Ruin.follow(edit self, days: F32) {
  steps = (days * 60).ceil().to_int_clamped()
  for _ in 0..steps { @step(days / F32(steps)) }
}

fn Ruin.step(edit self, days: F32) {
  @age += days
  for k in 0..@pieces.size {
    edit piece = @pieces[k]
    match piece.fate {
      :tipping(until) => {
        now = tipped(@stance, @age)
        piece.block = Block { ..piece.block, at: now.place(piece.block.home), angle: now.angle }
        if @age >= until {
          piece.fate = breaking_away(piece.block, tipped(@stance, @age + 0.1), k)
        }
      }
      :flying(velocity, spin) => {
        piece.block.at += velocity * days
        piece.block.angle += spin * days
        piece.fate = :flying(velocity + vec2(0, gravity * days), spin)
        if lands(piece.block.at, edit @heap) { piece.fate = :landed(@age) }
      }
      :standing | :landed(_) => {}
    }
  }
}

// A block keeps the speed that it had, and is jostled a little. `soon` is where the tower will be
// in a tenth of a day.
fn breaking_away(block: Block, soon: Stance, seed: Int) -> Fate {
  jostle = vec2(random(seed + 1000) - 0.5, random(seed + 1500) - 0.5) * 16
  :flying((soon.place(block.home) - block.at) * 6 + jostle, (random(seed + 2000) - 0.5) * 4)
}

// A block that has reached the heap adds to it.
fn lands(at: Vec2, edit heap: List<F32>) -> Bool {
  strip = (at.x / strip_width + F32(strips / 2)).to_int_clamped(1, strips - 2)
  if at.y < -3 - heap[strip] { return false }
  heap[strip] += 1.7
  heap[strip - 1] += 0.7
  heap[strip + 1] += 0.7
  true
}

// A cloud rises from each block that lands.
pub fn Ruin.sketch_dust(self, edit sketch: Sketch) {
  sketch.move_to(Vec2.zero())
  for k, piece in @pieces {
    :landed(at_age) = piece.fate else continue
    spread = saturate((@age - at_age) / (3 + random(k) * 4)).sqrt()
    if spread == 1 { continue }
    sketch.opacity = (1 - spread) * 0.55
    drift = vec2(random(k + 2500) * 44 - 22, -6 - random(k + 3000) * 20)
    sketch.disc(piece.block.at + drift * spread, 2 + spread * 10, dust * (0.7 + random(k) * 0.3))
  }

  sketch.opacity = 1
}
