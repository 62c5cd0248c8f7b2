import ../rules/grid { Spot }
import ../rules/works { Verdict, under_edge }

expect degrees(5_000_000, 2) == "5.00°" and degrees(-500_001, 2) == "0.51°"
expect degrees(0, 3) == "0.000°" and degrees(10_001, 3) == "0.011°"
expect way(-1) == "left" and way(1) == "right"
expect [-1, 0, 5_390_001].map(lean_of) == ["0.01° left", "0.00°", "5.40° right"]

fn advice_after(edit works: Works, days: Int) -> Text {
  for _ in 0..days * ticks_per_day { works.step() }
  advice(works)
}

test "the advice follows a tower that's drilled once and then left" {
  var works = Works(:marsh)
  expect advice(works).starts_with("Deep, soft clay")
  works.obey(:bite(under_edge(:left)))
  expect advice_after(edit works, 2).starts_with("Cavities are still open in the clay.")
  expect advice_after(edit works, 28) == "It will fall at 8°. Add weights to buy time!"
  for _ in 0..6 { works.obey(:add_weight) }
  expect advice(works) == "Take small bites from under the left side, and watch the pendulum."
  expect advice_after(edit works, 200) == "The tower has fallen. It stood for {works.day()} days."
}

test "a tower that's about to fall to the left gets the same warning" {
  var works = Works(:harbor)
  while works.tower.lean >= -7 * degree {
    expect advice(works).starts_with("This one leans left")
    works.step()
  }

  expect advice(works) == "It will fall at 8°. Add weights to buy time!"
}

fn bite_until(edit works: Works, spot_for: fn(Works) -> Spot, is_done: fn(Works) -> Bool) {
  while not is_done(works) {
    if works.drill.is_ready() { works.obey(:bite(spot_for(works))) }
    works.step()
    expect works.day() < 300 and works.verdict() == :leaning
  }
}

test "the advice follows a tower that's drilled too far, with a weight left on" {
  var works = Works(:meadow)
  works.obey(:add_weight)
  bite_until(edit works, _ => Spot { column: 80, row: 14 }, now => now.tower.lean < -degree)
  expect advice(works) == "The weights are on the low side now. Lift them off!"
  works.obey(:lift_weight)
  expect advice_after(edit works, 21) == "Too far! The high side is on the right now."
}

// Wastes its bites on both sides of the middle, which keeps the tower near this lean.
fn with_full_buckets(lean: Int) -> Works {
  var works = Works(:meadow, seed: 3)
  bite_until(
    edit works,
    now => Spot {
      column: (if now.tower.lean > lean { 93 } else { 107 }) + now.now() % 7,
      row: 20 + now.now() % 23,
    },
    now => now.ground.spoil.size == 480,
  )
  works
}

const start_again = "The buckets are full, and it still leans. Start again, with fewer bites."

test "the advice and the tally say when the buckets are full" {
  var works = with_full_buckets(3 * degree)
  expect tally(works.ground) == "6,959 in the ground + 480 in buckets = 7,439"
  expect advice(works) == "The buckets are full, so the drill can take no more."
  expect not urges_restart(works)

  // By then the last cavity has closed.
  expect advice_after(edit works, 21) == start_again and urges_restart(works)
}

test "with full buckets, weights draw a resting tower upright, and the advice says to lift them" {
  set_time_limit(120s)
  var works = with_full_buckets(-730_000)
  expect advice_after(edit works, 21)
    == "The buckets are full. Weights can still draw it slowly upright."
  expect degrees(works.tower.lean, 2) == "0.73°" and way(works.tower.lean) == "left"
  expect not urges_restart(works)

  for _ in 0..6 { works.obey(:add_weight) }
  while works.tower.lean < -degree / 2 { works.step() }
  while works.tower.lean <= degree / 2 {
    expect advice(works) == "It's upright. Lift the weights off, so that it stands by itself."
    works.step()
  }

  while works.verdict() != :fallen {
    expect advice(works) == "The weights are on the low side now. Lift them off!"
    works.step()
  }

  expect urges_restart(works)
}

test "with full buckets and a steep lean, the advice is to start again, or past 7° to buy time" {
  set_time_limit(120s)
  var works = with_full_buckets(-5 * degree)
  while works.tower.lean > -6_500_000 { works.step() }
  expect advice(works) == start_again and urges_restart(works)

  while works.tower.lean > -7_120_000 { works.step() }
  for _ in 0..6 {
    expect advice(works) == "It will fall at 8°. Add weights to buy time!"
      and not urges_restart(works)
    works.obey(:add_weight)
  }

  expect advice(works) == start_again and urges_restart(works)
}

fn said_of(ending: Ending) -> Text {
  findings(:standing(survey.Forecast { leans: [ending.lean], ending }))
}

test "only a survey that ends with the tower still leaning mentions the weights" {
  (verdict, lean, weights, words) = each(
    (Verdict.fallen, -8_000_100, 6, "Left alone, it falls to the left on day 9."),
    (Verdict.safe, 1_000, 0, "Left alone, it's declared safe on day 9."),
    (Verdict.leaning, -1, 0, "Left alone, it leans 0.01° left on day 9."),
    (Verdict.leaning, 0, 1, "Left alone, it leans 0.00° on day 9, with the weights on."),
  )
  ending = Ending { verdict, day: 9, lean, weights }
  expect said_of(ending) == words
}

expect cost(75, 0) == "75 grains" and cost(75, 1) == "75 grains and 1 survey"
expect cost(1, 2) == "1 grain and 2 surveys"
