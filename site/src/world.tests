test "the tale opens with a few roots, which spread to where it's watered" {
  var world = World([], 1)
  expect 200 < world.plant.joints.size < 900
  expect world.plant.joints.all(joint => joint.at.x < 30)
  for _ in 0..600 { world.step(vec2(70, 30)) }
  expect world.plant.joints.count(joint => joint.at.x > 60) > 50
}
