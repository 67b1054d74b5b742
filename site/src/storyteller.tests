import ./things { Kind }

// The cottage has been watered, the roots have stopped growing, and the family is hauling.
fn hauling(seed: Int) -> World {
  var world = World(things.usual, seed)
  world.point(Hand { at: vec2(world.cottage_x, -25), is_pressed: true })
  for _ in 0..60 { world.step() }
  world.choose(:mouse)
  for _ in 0..900 { world.step() }
  world
}

fn bite(edit world: World, root: RootId) {
  world.nibble(root)
  while world.mouse.is_busy() { world.step() }
}

fn hand_over(edit world: World) {
  var teller = Storyteller(world, 1)
  deadline = world.time + 60
  while not world.is_won() and world.time < deadline {
    teller.step(edit world)
    world.step()
  }

  expect world.is_won()
}

test "handed a tale that's all but finished, the storyteller lands the cellar" {
  var world = hauling(1)
  while world.plant.tug.shortfall() > 3 { bite(edit world, careful_bite(world, most: 0.8)) }
  hand_over(edit world)
  expect world.harvest.any(id => world.plant.things[id].kind == :cellar)
}
