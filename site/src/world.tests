fn run(edit world: World, seconds: Int) {
  for _ in 0..seconds * 60 { world.step() }
}

fn pour(edit world: World, at: Vec2, seconds: Int) {
  world.point(Hand { at, is_pressed: true })
  run(edit world, seconds)
  world.point(none)
}

test "the tale opens with a few roots, which spread to where it's watered" {
  var world = World([], 1)
  expect 200 < world.plant.joints.size < 900
  world.point(Hand { at: vec2(70, 30) })
  run(edit world, 10)
  expect world.plant.joints.all(joint => joint.at.x.abs() < 30)

  pour(edit world, vec2(70, 30), 10)
  expect world.plant.joints.count(joint => joint.at.x > 60) > 50
  expect world.plant.joints.all(joint => joint.at.x > -30)
}

test "water from the sky soaks deep, and the soil dries again" {
  var world = World([], 1)
  pour(edit world, vec2(-70, -30), 10)
  expect world.plant.joints.any(joint => joint.at.x < -60 and joint.at.y > 45)
  expect world.water.wetness.at(vec2(-72, 10)) > 0.5

  run(edit world, 25)
  expect world.water.drops.is_empty() and world.water.wetness.at(vec2(-72, 10)) == 0
}
