import ../world { Hand }

// The roots run under the apple tree, and the family is at the top of its first heave.
fn heaving() -> World {
  var world = World([], 1)
  world.point(Hand { at: vec2(70, 22), is_pressed: true })
  while world.time < 13.8 { world.step() }
  world
}

// How far the lowest apple is above the hill that the tree stands on.
fn headroom(world: World) -> F32 {
  apples = apple_tree(world).filter(shape => shape.paint == :red)
  lowest = apples.max_by(apple => apple.center.y) else panic("there are no apples")
  backdrop.on_crest(world.land, 88, 1).y - lowest.center.y
}

test "a heave sinks the apple tree to its shoulders, and bows the fence" {
  (resting, pulled) = (World([], 1), heaving())
  expect headroom(resting) > 10 and 0 < headroom(pulled) < 3
  expect fence(resting.land, 76, 100).all(shape => shape.bow == 0)
  expect fence(pulled.land, 76, 100).any(shape => shape.bow < -0.7)
}
