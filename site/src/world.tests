import ./playing { bite, click, first_of, pour, run, water }
import ./plot
import ./story

test "the tale opens with a few roots, which spread to where it's watered" {
  var world = World([], 1)
  expect 200 < world.plant.joints.size < 900
  world.point(Hand { at: vec2(70, 30) })
  run(edit world, 10)
  expect world.plant.joints.all(joint => joint.at.x.abs() < 30)

  pour(edit world, vec2(70, 30), 10)
  expect world.plant.joints.count(joint => joint.at.x > 60) > 50
  expect world.plant.joints.all(joint => joint.at.x > -30)
}

test "water from the sky soaks deep, and the soil dries again" {
  var world = World([], 1)
  pour(edit world, vec2(-70, -30), 10)
  expect world.plant.joints.any(joint => joint.at.x < -60 and joint.at.y > 45)
  expect world.water.wetness.at(vec2(-72, 10)) > 0.5

  run(edit world, 25)
  expect world.water.drops.is_empty() and world.water.wetness.at(vec2(-72, 10)) == 0
}

// The roots reach far to each side, and the family is hauling.
fn hauling_at_wide_roots(buried: [Kind]) -> World {
  var world = World(buried, 1)
  for x in [-80, -40, 50, 85] { pour(edit world, vec2(F32(x), 28), 2) }
  run(edit world, 10)
  world.choose(:mouse)
  run(edit world, 2)
  world
}

test "pointing foretells a bite, and a click makes just that bite" {
  var world = hauling_at_wide_roots([])
  root = world.strain.tautness.find_last_where(it => it > 0.1) else panic("nothing is taut")
  at = world.strain.place_of(root, world.plant, world.land)
  world.point(Hand { at })
  foretold = world.aim?.after else panic("nothing was aimed at")
  run(edit world, 5)
  expect world.plant.tug.hold == world.plant.tug.grown > foretold.hold

  click(edit world, at)
  run(edit world, 2)
  expect world.plant.tug == foretold and world.aim is none
}

test "a click on bare soil bites nothing, and the mouse pours no water" {
  var world = hauling_at_wide_roots([])
  world.point(Hand { at: vec2(100, 55), is_pressed: true })
  run(edit world, 1)
  expect world.water.drops.is_empty()
  world.point(Hand { at: vec2(100, 55) })
  run(edit world, 6)
  expect world.plant.tug.hold == world.plant.tug.grown and world.mouse.at.x > 95
}

fn bite_and_wait(edit world: World, root: RootId) {
  world.nibble(root, :reader)
  run(edit world, 6)
}

test "the seven can haul for minutes, and nothing comes up" {
  var world = hauling_at_wide_roots(Kind.all)
  run(edit world, 120)
  expect not world.is_won() and world.flight.age < 0 and world.harvest.is_empty()
}

test "a bite at the tail frees a bare turnip" {
  var world = hauling_at_wide_roots(Kind.all)
  bite_and_wait(edit world, roots.tail)
  expect world.is_won() and world.flight.age > 0 and world.harvest.is_empty()
}

test "careful chewing lands the entire cellar" {
  var world = hauling_at_wide_roots([:cellar])
  for _ in 0..5 {
    if world.is_won() { break }
    on_the_right = List
      .filled_by(world.plant.joints.size, id => id)
      .filter(id => world.plant.joints[id].at.x > 10)
    bite_and_wait(
      edit world,
      on_the_right.max_by(id => world.strain.tautness[id]) else panic("no roots"),
    )
  }

  expect world.harvest == [0]
}

test "nothing is still aimed at once the turnip is out" {
  var world = hauling_at_wide_roots([])
  loads = world.plant.tug.loads()
  is_enough = loads.map(load => world.plant.tug.shortfall() <= load)
  world.aim_at(loads.find(1))
  bite_and_wait(edit world, is_enough.find_last_where(it => it) else panic("no bite is enough"))
  expect world.is_won() and world.aim is none
}

// The family is hauling, and the roots are still on their way to the water.
fn still_growing(seed: Int) -> World {
  var world = World(things.usual, seed)
  pour(edit world, vec2(-70, 35), 3)
  pour(edit world, vec2(70, -20), 4)
  world.choose(:mouse)
  run(edit world, 2)
  world
}

fn click_on(edit world: World, root: RootId) {
  click(edit world, world.strain.place_of(root, world.plant, world.land))
}

fn wait_for_the_bite(edit world: World) {
  deadline = world.time + 6
  while world.mouse.is_busy() and world.time < deadline { world.step() }
  expect not world.mouse.is_busy()
}

test "a white strand is enough, even if it's clicked while the roots are growing" {
  var world = still_growing(each(7, 9, 10, 20))
  white = world.strain.tautness.find_last_where(it => it == 1) else panic("nothing is white")
  click_on(edit world, white)
  expect story.caption(world).starts_with("This bite will be enough!")
  wait_for_the_bite(edit world)
  expect world.is_won()
}

test "growing roots wait for a bite, which does what was foretold, and then they grow on" {
  var world = still_growing(each(7, 9))
  root = world.strain.tautness.find_where(it => 0.1 < it < 0.2) else panic("nothing is taut")
  world.aim_at(root)
  foretold = world.aim?.after else panic("nothing was aimed at")
  world.nibble(root, :reader)
  wait_for_the_bite(edit world)
  expect world.plant.tug == foretold and not world.is_won()

  run(edit world, 3)
  expect world.plant.joints.size > foretold.roots.all.size + 100
}

test "a second click calls off the first, even if it's on bare soil" {
  var world = hauling_at_wide_roots([])
  click_on(edit world, roots.tail)
  while world.mouse.gnawed_for == 0 { world.step() }
  click(edit world, vec2(100, 55))
  run(edit world, 6)
  expect world.plant.tug.hold == world.plant.tug.grown
  expect world.mouse.at.x > 95 and world.mouse.gnawed_for == 0
}

test "water that no root had reached dries up once the turnip is out" {
  var world = World([], 1)
  pour(edit world, vec2(90, 15), 3)
  bite_and_wait(edit world, roots.tail)
  expect world.is_won() and world.plant.beads.size > 100
  run(edit world, 15)
  expect world.plant.beads.size == 0
}

type Deed = pour(x: i8, y: i8) | bite(back: u16)

test "whatever is poured and bitten, the water is all gone 40 seconds later" (
  seed: u32,
  deeds: [Deed; 4],
) {
  set_time_limit(4m)
  var world = World(things.usual, seed)
  for deed in deeds {
    newest = world.plant.joints.size - 1
    match deed {
      :pour(x, y) => pour(edit world, vec2(F32(x), F32(y) / 2), 1)
      :bite(back) => bite_and_wait(edit world, max(newest - Int(back), 0))
    }
  }

  run(edit world, 40)
  expect world.water.drops.size == 0 and world.plant.beads.size == 0
}

test "roots get past a tusk, a submarine or a fish that lies across their way" {
  (seed, at) = each(
    (4854, vec2(-43.163242, 48.88254)),
    (1195, vec2(-3.7729645, 63.652256)),
    (1220, vec2(-10.1106415, 59.369617)),
  )
  var world = World(if seed == 1195 { things.usual } else { Kind.all }, seed)
  pour(edit world, at, 1)
  run(edit world, 20)
  expect world.plant.joints.any(joint => (joint.at - plot.within_soil(at)).length() < 3)
}

// The roots, the tally, the bubbles, the progress bar and the strain that lights the strands.
fn outlook(world: World) -> (List<roots.Root>, Text, List<Bool>, Int, List<F32>) {
  (
    world.plant.tug.roots.all,
    story.tally(world),
    world.hopes.map(hope => world.pleases(hope)),
    story.percent_loosened(world.plant.tug),
    world.strain.tautness,
  )
}

test "each of three bites is taken back in turn, and leaves all as it was before that bite" {
  var world = hauling_at_wide_roots(things.usual)
  run(edit world, 15)
  var earlier = [outlook(world)].list()
  for _ in 0..3 {
    root = world.strain.tautness.find_where(it => 0.2 < it < 0.5) else panic("nothing is taut")
    bite_and_wait(edit world, root)
    earlier.push(outlook(world))
  }

  expect not world.is_won() and earlier[3].3 > earlier[2].3 > earlier[1].3 > 0
  for count in reverse 0..3 {
    expect world.can_take_back()
    world.take_back()
    expect outlook(world) == earlier[count] and world.tool == :mouse
    expect world.strain.shivers_at.all(time => time < 0)
    run(edit world, 1)
  }

  expect not world.can_take_back() and outlook(world) == earlier[0]
}

test "taking back the bite that let go of the cellar keeps every root that has grown since" {
  // The other roots make the mouse's eighth larger than the cellar's grip.
  var world = World(things.usual, 1)
  for x in [-15, 5, 20, 35, 50, 65] { pour(edit world, vec2(F32(x), -20), 4) }
  water(edit world, :cellar)
  cellar = first_of(world, :cellar)
  uncle = copy (world.hopes.first_where(it => it.relative == :uncle) else panic("he has no hope"))
  while world.plant.tug.roots.all.find_where(it => it.is_living and it.clasps == cellar)
      is some(root) {
    bite(edit world, root)
    expect not world.is_won()
  }

  expect not world.pleases(uncle)
  first_new = world.plant.joints.size
  world.choose(:can)
  pour(edit world, vec2(95, 45), 2)
  run(edit world, 20)
  joints = copy world.plant.joints
  expect joints.size > first_new + 50 and not world.pleases(uncle)

  world.take_back()
  expect world.plant.tug.roots.holds(cellar) and world.pleases(uncle) and world.tool == :can
  expect world.plant.joints == joints
  expect world.plant.tug.roots.all[first_new..].all(root => root.is_living)
}

test "taking a bite back calls the mouse off the next, and clears the preview" {
  var world = hauling_at_wide_roots([])
  bite_and_wait(edit world, world.plant.joints.size - 1)
  click_on(edit world, roots.tail)
  expect world.mouse.is_busy() and world.aim is not none
  world.take_back()
  run(edit world, 6)
  expect world.aim is none and world.plant.tug.hold == world.plant.tug.grown
}

test "at any moment of the ending, taking back leaves the family hauling at the whole plot" {
  var world = World(things.usual, 1)
  run(edit world, 10)
  (before, view) = (outlook(world), world.camera.view())
  bite(edit world, world.strain.tautness.find_last_where(it => it == 1) else roots.tail)
  run(edit world, each(0, 1, 10))
  world.camera.follow(camera.Pinch { from: vec2(0.5, 0), to: vec2(0.5, 0), scale: 3 })
  expect world.is_won() and not world.harvest.is_empty() and world.tool == :can

  world.take_back()
  expect outlook(world) == before and world.tool == :mouse and world.harvest.is_empty()
  run(edit world, 2)
  expect world.flight == Flight() and world.camera.view() == view
  expect world.family.effort > 0.55 and world.mouse.at.y > 0
}
