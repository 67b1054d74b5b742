import ./playing { bite, pour, run }
import ./things { Kind }

// The cottage has been watered, the roots have stopped growing, and the family is hauling.
fn hauling_at_the_cellar(seed: Int) -> World {
  var world = World(things.usual, seed)
  pour(edit world, vec2(world.cottage_x, -25), 1)
  world.choose(:mouse)
  run(edit world, 15)
  world
}

fn hand_over(edit world: World) {
  var teller = Storyteller(1)
  deadline = world.time + 60
  while not world.is_won() and world.time < deadline {
    teller.step(edit world)
    world.step()
  }

  expect world.is_won()
}

test "handed a tale that's all but finished, the storyteller lands the cellar" {
  var world = hauling_at_the_cellar(1)
  while world.plant.tug.shortfall() > 3 { bite(edit world, careful_bite(world, most: 0.8)) }
  hand_over(edit world)
  expect world.harvest.any(id => world.plant.things[id].kind == :cellar)
}

test "however far the reader has got, the storyteller disappoints nobody who's pleased" (
  seed: u32,
  bites: List<u8>,
) {
  set_time_limit(4m)
  var world = hauling_at_the_cellar(seed)
  for size in bites {
    most = F32(size) / 256
    bite(edit world, world.strain.tautness.find_where(it => most / 2 < it <= most) else continue)
  }

  before = copy world.plant.tug.roots
  hand_over(edit world)
  for id, thing in world.plant.things {
    hope = world.hopes.first_where(it => it.kind == thing.kind) else continue
    if hope.is_dread {
      expect before.holds(id) or not world.harvest.has(id)
    } else if before.holds(id) {
      expect world.harvest.any(landed => world.plant.things[landed].kind == thing.kind)
    }
  }
}

test "on the first twelve seeds she always lands the cellar, and mostly pleases all seven" {
  set_time_limit(4m)
  var triumphs = 0
  for seed in 1..=12 {
    var world = World(things.usual, seed), teller = Storyteller(seed)
    while not world.is_won() and world.time < 120 {
      teller.step(edit world)
      world.step()
    }

    landed = world.harvest.map(id => world.plant.things[id].kind)
    expect landed.has(:cellar)
    if world.hopes.count(hope => landed.has(hope.kind) != hope.is_dread) == 7 { triumphs += 1 }
  }

  expect triumphs >= 6
}
