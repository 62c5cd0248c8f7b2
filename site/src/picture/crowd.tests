import ../rules/plots { Plot }

test "the lawn is clear before any tower falls" {
  var job = Works(each(Plot.meadow, Plot.harbor, Plot.marsh)), crowd = Crowd()
  expect crowd.stroller(0, 0).feet.x.abs() < 190
  while not job.tower.has_fallen() {
    job.step()
    crowd.follow(job, 0.05)
  }

  for k in 0..20 { expect crowd.stroller(k, 0).feet.x.abs() > 200 }
  expect crowd.joy == 0
}
