import ../playing { bite, run }
import ../things
import ./paints { Edition, Paints }

// Nothing has been watered, and the family is hauling.
fn hauling_at_a_seedling(seed: Int) -> World {
  var world = World(things.usual, seed)
  world.choose(:mouse)
  run(edit world, 3)
  world
}

// There's a color for each root that hasn't been bitten.
fn colors(world: World, paints: Paints) -> List<Rgb> {
  stage = Stage {
    paints,
    time: world.time,
    pixel: 0.25,
    wetness: world.water.wetness,
    burrow: world.mouse.burrow,
    land: world.land,
    flight: world.flight,
  }

  of(world).map(strand => strand.color(stage))
}

test "in every set of colors, a hauled strand is white just where a bite frees the turnip" {
  world = hauling_at_a_seedling(each(1, 2))
  frees = List.filled_by(world.plant.joints.size, id => world.plant.tug.after_bite(id).is_free())
  expect frees.has(true) and frees.has(false)
  for edition in Edition.all {
    expect colors(world, Paints(edition)).map(it => min(it.r, min(it.g, it.b)) > 0.9) == frees
  }
}

test "just the strands that the aimed bite would kill are blue, even if they were white" {
  var world = hauling_at_a_seedling(1)
  least: F32 = each(0.2, 1)
  root = world.strain.tautness.find_last_where(it => it >= least) else panic("nothing is taut")
  world.aim_at(root)
  paints = Paints(:gouache)
  expect colors(world, paints).map(it => it == paints.of(:water))
    == world.plant.tug.after_bite(root).roots.all.map(it => not it.is_living)
}

// A thin line of cream passes for white on dark soil, so this asks for a wide margin on the screen.
fn is_plainly_not_white(color: Rgb) -> Bool {
  shown = color.map(saturate).to_srgb()
  shown.r + shown.g + shown.b < 2.4
}

test "at bedtime, a strand that's nearly enough can't be taken for white" {
  world = hauling_at_a_seedling(1)
  root = world.strain.tautness.find_where(it => 0.95 < it < 1) else panic("nothing is that taut")
  expect is_plainly_not_white(colors(world, Paints(:bedtime))[root])
}

test "in every set of colors, no strand that falls short looks white, even as it shivers" (
  seed: u32,
  steps_after_bite: u8,
) {
  set_time_limit(2m)
  var world = hauling_at_a_seedling(seed)
  bite(edit world, world.plant.joints.size - 1)
  for _ in 0..steps_after_bite { world.step() }
  strands = of(world)
  for edition in Edition.all {
    for place, color in colors(world, Paints(edition)) {
      expect strands[place].tautness >= 1 or is_plainly_not_white(color)
    }
  }
}
