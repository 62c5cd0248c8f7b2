expect degrees(5_000_000, 2) == "5.00°" and degrees(-500_001, 2) == "0.51°"
expect degrees(0, 3) == "0.000°" and degrees(10_001, 3) == "0.011°"
expect way(-1) == "left" and way(1) == "right"

fn advice_after(edit job: Works, days: Int) -> Text {
  for _ in 0..days * ticks_per_day { job.step() }
  advice(job)
}

test "the advice follows a tower that's drilled once and then left" {
  var job = Works(:marsh)
  expect advice(job).starts_with("Deep, soft clay")
  job.obey(:bite(works.under_edge(:left)))
  expect advice_after(edit job, 2).starts_with("Cavities are still open in the clay.")
  expect advice_after(edit job, 28) == "It will fall at 8°. Add weights to buy time!"
  for _ in 0..6 { job.obey(:add_weight) }
  expect advice(job) == "Take small bites from under the left side, and watch the pendulum."
  expect advice_after(edit job, 200) == "The tower has fallen. It stood for {job.day()} days."
}
