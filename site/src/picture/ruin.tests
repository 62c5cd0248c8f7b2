import ./sketch { visible_places }

test "the blocks all come to rest on the lawn, on the side that the tower leaned to" {
  side = F32(each(-1, 1))
  var ruin = Ruin(Stance { base: vec2(0, 6), angle: side * 0.14 })
  for _ in 0..12 { ruin.follow(0.7) }
  expect ruin.pieces.all(piece => piece.fate is :standing | :landed(_))
  expect ruin.pieces[0].fate == :standing
  expect ruin.blocks().all(block => -32 < block.at.y < 3 and -40 < block.at.x * side < 170)
  expect ruin.blocks().count(block => block.at.x * side > 30) > 50
}

test "dust rises once the blocks have landed, on their side, and then clears" {
  (days, is_dusty) = each((1, false), (5, true), (12, false))
  var ruin = Ruin(Stance { base: vec2(0, 6), angle: 0.14 }), sketch = Sketch()
  ruin.follow(F32(days))
  ruin.sketch_dust(edit sketch)
  clouds = visible_places(sketch)
  expect if is_dusty { clouds.count(at => at.x > 30 and at.y < 0) > 40 } else { clouds.is_empty() }
}
