import shading { vec2 }
import ./art/haul
import ./playing { click, hold_can, run }
import ./story
import ./things { Kind }
import ./world { Hand, World }

// The cellar is always buried first.
const cellar = 0

// A strand of 14 roots runs from the tail to the cellar, and grips 15. The spare ones hold nothing.
fn one_long_strand(spare_roots: Int) -> Tug {
  var grown = Tug()
  for parent in 0..13 {
    expect grown.grow(parent, if parent == 12 { cellar } else { none })
  }

  for _ in 0..spare_roots { expect grown.grow(5, none) }
  grown
}

test "a thing can be landed once an eighth of the grip lies off its strand" {
  expect chew_round(one_long_strand(3), 13).harvest(1) == [cellar]
  expect not chew_round(one_long_strand(2), 13).is_free()
}

// Points at one strand after another, brightest first, and clicks the first whose preview doesn't
// let go of the cellar.
fn bite_carefully(edit world: World) {
  brightest_first =
    List.filled_by(world.plant.joints.size, id => id).sorted_by(id => -world.strain.tautness[id])
  for id in brightest_first {
    at = world.strain.place_of(id, world.plant, world.land)
    world.point(Hand { at })
    if world.aim is none or story.caption(world).contains("cellar") { continue }

    click(edit world, at)
    while world.mouse.is_busy() { world.step() }
    return
  }

  panic("every bite lets go of the cellar")
}

test "on any seed, a reader who waters the cottage and heeds the preview lands the cellar" (
  seed: u32,
  left_out: List<Kind>,
) {
  set_time_limit(4m)
  var world = World(Kind.all.filter(kind => kind == :cellar or not left_out.has(kind)), seed)
  hold_can(edit world, vec2(world.cottage_x, -25))
  while not world.plant.tug.roots.holds(cellar) and world.time < 20 { world.step() }
  expect world.plant.tug.roots.holds(cellar)

  // The roots have only just got there, and are still growing.
  world.choose(:mouse)
  run(edit world, 1)
  while not world.is_won() and world.time < 120 { bite_carefully(edit world) }
  expect story.caption(world).starts_with("And up came the turnip, with the cellar")

  // All of it hangs clear of the ground.
  run(edit world, 5)
  expect haul.place_of(world, cellar).0.y + world.plant.things[cellar].reach() < -10
}
