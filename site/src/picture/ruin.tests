test "the blocks all come to rest on the lawn, on the side that the tower leaned to" {
  side = F32(each(-1, 1))
  var ruin = Ruin(Stance { base: vec2(0, 6), angle: side * 0.14 })
  for _ in 0..12 { ruin.follow(0.7) }
  expect ruin.pieces.all(piece => piece.fate is :standing | :landed(_))
  expect ruin.pieces[0].fate == :standing
  expect ruin.blocks().all(block => -32 < block.at.y < 3 and -40 < block.at.x * side < 170)
  expect ruin.blocks().count(block => block.at.x * side > 30) > 50
}
