import ../rules/grid { Spot }
import ../rules/works { Verdict }

expect degrees(5_000_000, 2) == "5.00°" and degrees(-500_001, 2) == "0.51°"
expect degrees(0, 3) == "0.000°" and degrees(10_001, 3) == "0.011°"
expect way(-1) == "left" and way(1) == "right"
expect [-1, 0, 5_390_001].map(lean_of) == ["0.01° left", "0.00°", "5.40° right"]

fn advice_after(edit job: Works, days: Int) -> Text {
  for _ in 0..days * ticks_per_day { job.step() }
  advice(job)
}

test "the advice follows a tower that's drilled once and then left" {
  var job = Works(:marsh)
  expect advice(job).starts_with("Deep, soft clay")
  job.obey(:bite(works.under_edge(:left)))
  expect advice_after(edit job, 2).starts_with("Cavities are still open in the clay.")
  expect advice_after(edit job, 28) == "It will fall at 8°. Add weights to buy time!"
  for _ in 0..6 { job.obey(:add_weight) }
  expect advice(job) == "Take small bites from under the left side, and watch the pendulum."
  expect advice_after(edit job, 200) == "The tower has fallen. It stood for {job.day()} days."
}

test "a tower that's about to fall to the left gets the same warning" {
  var job = Works(:harbor)
  while job.tower.lean >= -7 * degree {
    expect advice(job).starts_with("This one leans left")
    job.step()
  }

  expect advice(job) == "It will fall at 8°. Add weights to buy time!"
}

fn bite_until(edit job: Works, spot_for: fn(Works) -> Spot, is_done: fn(Works) -> Bool) {
  while not is_done(job) {
    if job.drill.is_ready() { job.obey(:bite(spot_for(job))) }
    job.step()
    expect job.day() < 300 and job.verdict() == :leaning
  }
}

test "the advice follows a tower that's drilled too far, with a weight left on" {
  var job = Works(:meadow)
  job.obey(:add_weight)
  bite_until(edit job, _ => Spot { column: 80, row: 14 }, now => now.tower.lean < -degree)
  expect advice(job) == "The weights are on the low side now. Lift them off!"
  job.obey(:lift_weight)
  expect advice_after(edit job, 21) == "Too far! The high side is on the right now."
}

// Wastes its bites on both sides of the middle, which keeps the tower near this lean.
fn with_full_buckets(lean: Int) -> Works {
  var job = Works(:meadow, seed: 3)
  bite_until(
    edit job,
    now => Spot {
      column: (if now.tower.lean > lean { 93 } else { 107 }) + now.now() % 7,
      row: 20 + now.now() % 23,
    },
    now => now.ground.spoil.size == 480,
  )
  job
}

const start_again = "The buckets are full, and it still leans. Start again, with fewer bites."

test "the advice and the tally say when the buckets are full" {
  var job = with_full_buckets(3 * degree)
  expect tally(job.ground) == "6,959 in the ground + 480 in buckets = 7,439"
  expect advice(job) == "The buckets are full, so the drill can take no more."
  expect not urges_restart(job)

  // By then the last cavity has closed.
  expect advice_after(edit job, 21) == start_again and urges_restart(job)
}

test "with full buckets, weights draw a resting tower upright, and the advice says to lift them" {
  set_time_limit(120s)
  var job = with_full_buckets(-730_000)
  expect advice_after(edit job, 21)
    == "The buckets are full. Weights can still draw it slowly upright."
  expect degrees(job.tower.lean, 2) == "0.73°" and way(job.tower.lean) == "left"
  expect not urges_restart(job)

  for _ in 0..6 { job.obey(:add_weight) }
  while job.tower.lean < -degree / 2 { job.step() }
  while job.tower.lean <= degree / 2 {
    expect advice(job) == "It's upright. Lift the weights off, so that it stands by itself."
    job.step()
  }

  while job.verdict() != :fallen {
    expect advice(job) == "The weights are on the low side now. Lift them off!"
    job.step()
  }

  expect urges_restart(job)
}

test "with full buckets and a steep lean, the advice is to start again, or past 7° to buy time" {
  set_time_limit(120s)
  var job = with_full_buckets(-5 * degree)
  while job.tower.lean > -6_500_000 { job.step() }
  expect advice(job) == start_again and urges_restart(job)

  while job.tower.lean > -7_120_000 { job.step() }
  for _ in 0..6 {
    expect advice(job) == "It will fall at 8°. Add weights to buy time!" and not urges_restart(job)
    job.obey(:add_weight)
  }

  expect advice(job) == start_again and urges_restart(job)
}

fn said_of(ending: Ending) -> Text {
  findings(:standing(survey.Forecast { leans: [ending.lean], ending }))
}

test "only a survey that ends with the tower still leaning mentions the weights" {
  (verdict, lean, weights, words) = each(
    (Verdict.fallen, -8_000_100, 6, "Left alone, it falls to the left on day 9."),
    (Verdict.safe, 1_000, 0, "Left alone, it's declared safe on day 9."),
    (Verdict.leaning, -1, 0, "Left alone, it leans 0.01° left on day 9."),
    (Verdict.leaning, 0, 1, "Left alone, it leans 0.00° on day 9, with the weights on."),
  )
  ending = Ending { verdict, day: 9, lean, weights }
  expect said_of(ending) == words
}

expect cost(75, 0) == "75 grains" and cost(75, 1) == "75 grains and 1 survey"
expect cost(1, 2) == "1 grain and 2 surveys"
