import ../things
import ./paints { Edition, Paints }

fn hauling(seed: Int) -> World {
  var world = World(things.usual, seed)
  world.choose(:mouse)
  for _ in 0..180 { world.step() }
  world
}

// Nothing has been bitten in these tests, so there's a color for each root.
fn colors(world: World, paints: Paints) -> List<Rgb> {
  stage = Stage {
    paints,
    time: world.time,
    pixel: 0.25,
    wetness: world.water.wetness,
    burrow: world.mouse.burrow,
    land: world.land,
    flight: world.flight,
  }

  of(world).map(strand => strand.color(stage))
}

test "in every set of colors, a hauled strand is white just where a bite frees the turnip" {
  world = hauling(each(1, 2))
  frees = List.filled_by(world.plant.joints.size, id => world.plant.tug.after_bite(id).is_free())
  expect frees.has(true) and frees.has(false)
  for edition in Edition.all {
    expect colors(world, Paints(edition)).map(it => min(it.r, min(it.g, it.b)) > 0.9) == frees
  }
}

test "just the strands that the aimed bite would kill are blue, even if they were white" {
  var world = hauling(1)
  least: F32 = each(0.2, 1)
  root = world.strain.tautness.find_last_where(it => it >= least) else panic("nothing is taut")
  world.aim_at(root)
  paints = Paints(:gouache)
  expect colors(world, paints).map(it => it == paints.of(:water))
    == world.plant.tug.after_bite(root).roots.all.map(it => not it.is_living)
}
