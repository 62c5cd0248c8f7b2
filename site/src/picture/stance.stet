// Where the tower stands. A place on the tower is measured from the middle of its slab's underside,
// and y runs down there too.
import shading { Vec2, direction, vec2 }
import ../rules/footing
import ../rules/tower { Tower }
import ./view

pub data Stance { base: Vec2, angle: F32 }

pub fn Stance.of(tower: Tower) -> Stance {
  Stance { base: vec2(0, view.y_of_row(tower.depth)), angle: F32(footing.radians(tower.lean)) }
}

pub fn Stance.place(self, on_tower: Vec2) -> Vec2 { @base + on_tower.rotate(direction(@angle)) }
