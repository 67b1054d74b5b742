import ../playing { hold_can, land_all, run, water }

// The roots run under the apple tree, and the family is at the top of its first heave.
fn heaving() -> World {
  var world = World([], 1)
  hold_can(edit world, vec2(70, 22))
  while world.time < 13.8 { world.step() }
  world
}

// How far the lowest apple is above the hill that the tree stands on.
fn headroom(world: World) -> F32 {
  apples = apple_tree(world).filter(shape => shape.paint == :red)
  lowest = apples.max_by(apple => apple.center.y) else panic("there are no apples")
  backdrop.on_crest(world.land, 88, 1).y - lowest.center.y
}

test "a heave sinks the apple tree to its shoulders, and bows the fence" {
  (resting, pulled) = (World([], 1), heaving())
  expect headroom(resting) > 10 and 0 < headroom(pulled) < 3
  expect fence(resting.land, 76, 100).all(shape => shape.bow == 0)
  expect fence(pulled.land, 76, 100).any(shape => shape.bow < -0.7)
}

test "the cottage sags into the hole, just if its cellar comes up" {
  var world = World([:cellar, :piano], 1)
  loses_cellar = each(false, true)
  water(edit world, if loses_cellar { :cellar } else { :piano })
  land_all(edit world)
  run(edit world, 8)
  doorstep = cottage(world).first_where(shape => shape.paint == :stone) else panic("no doorstep")
  sunk = doorstep.center.y - world.land.on_ground(world.cottage_x).y
  if loses_cellar {
    expect sunk > 7 and doorstep.across.y.abs() > 0.2 and pits.cave_in(world).mouth > 9
  } else {
    expect sunk < 1 and doorstep.across.y.abs() < 0.1 and pits.cave_in(world).mouth == 0
  }
}
