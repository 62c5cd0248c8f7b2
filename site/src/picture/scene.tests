import ../rules/engineer
import ../rules/plots { Plot }
import ../rules/works { Verdict, under_edge }

test "a scene that's made again, as it is after the GPU is lost, replays nothing" {
  set_time_limit(120s)
  (plot, ending) =
    each((Plot.marsh, Verdict.fallen), (Plot.meadow, Verdict.safe), (Plot.harbor, Verdict.leaning))
  var works = Works(plot), kept = Scene(works)
  works.obey(:add_weight)
  for _ in 0..110 * ticks_per_day {
    // This has the auger in the ground when the tower falls.
    if ending == :fallen { works.obey(:bite(under_edge(:right))) }
    if ending == :safe { _ = engineer.work_a_tick(edit works) } else { works.step() }
    kept.follow(works, 0.05, 0.0)
  }

  var remade = Scene(works)
  remade.follow(works, 0.05, 0.0)
  expect works.verdict() == ending
  expect blocks_aloft(remade) == blocks_aloft(kept)
  expect (remade.crowd, remade.rig, remade.weights) == (kept.crowd, kept.rig, kept.weights)
}

// This is none while the tower stands.
fn blocks_aloft(scene: Scene) -> Int? { scene.ruin?.blocks().count(block => block.at.y < -32) }
