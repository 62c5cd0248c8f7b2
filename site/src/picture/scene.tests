test "a fallen tower stays down when its scene is made again, as it is after the GPU is lost" {
  var job = Works(:marsh)
  while not job.tower.has_fallen() { job.step() }
  var scene = Scene(job)
  scene.follow(job, 0.05, 0.0)
  expect scene.ruin is some(ruin) and ruin.blocks().all(block => block.at.y > -32)
}
