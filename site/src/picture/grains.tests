import ../rules/grid { Spot }
import ../rules/ground { cavity_count }
import ../rules/works { Works }

test "each grain is drawn once, in its soil's color, where the rules say that it is" {
  var works = Works(:meadow), grains = Grains(works.ground)
  for tick in 0..500 {
    if works.drill.is_ready() { works.obey(:bite(Spot { column: 80, row: 20 + tick % 17 })) }
    works.step()
    grains.follow(works.ground, F32(tick) / 20)
  }

  // A scene is made again from the ground if the GPU is lost.
  if each(false, true) { grains = Grains(works.ground) }
  expect grains.specks.size == works.ground.starting_count and works.ground.spoil.size > 60
  expect grains.specks.count(speck => speck.is_spoil) == works.ground.spoil.size
  for index, cell in works.ground.cells {
    :grain(grain) = cell else continue
    speck = grains.specks[grains.slots[grain.id]]
    expect (speck.to - view.center_of(grid.spot_of(index))).length() < 0.5 and not speck.is_spoil
    expect (speck.color.g > 0.3) == (grain.soil == :sand)
  }

  for earlier, grain in works.ground.spoil {
    expect grains.specks[grains.slots[grain.id]].to == rig.place_in_bucket(earlier)
  }

  expect grains.cavities.size == cavity_count(works.ground) > 0
}
