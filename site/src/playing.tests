// Ways for a test to play a tale.
import shading { Vec2, vec2 }
import ./aim { Aim }
import ./roots { RootId, ThingId }
import ./things { Kind }
import ./world { Hand, World }

pub fn run(edit world: World, seconds: Int) {
  for _ in 0..seconds * 60 { world.step() }
}

// Presses with the can, and doesn't let go.
pub fn hold_can(edit world: World, at: Vec2) { world.point(Hand { at, is_pressed: true }) }

// Holds the can in one place, and then takes it away.
pub fn pour(edit world: World, at: Vec2, seconds: Int) {
  hold_can(edit world, at)
  run(edit world, seconds)
  world.point(none)
}

pub fn first_of(world: World, kind: Kind) -> ThingId {
  world.plant.things.find_where(thing => thing.kind == kind) else panic("not buried")
}

// Dribbles water on the first thing of this kind until a living root clasps it, and lets the roots
// settle.
pub fn water(edit world: World, kind: Kind) {
  id = first_of(world, kind)
  thing = copy world.plant.things[id]
  world.choose(:can)
  for _ in 0..5 {
    if world.plant.tug.roots.holds(id) { return }
    hold_can(edit world, thing.at - vec2(0, kind.height))
    for _ in 0..12 { world.step() }
    world.point(none)
    run(edit world, 16)
  }

  panic("no root came")
}

pub fn aim(edit world: World, root: RootId) {
  world.choose(:mouse)
  world.aim_at(root)
}

// Points at a place, and then presses and lets go there.
pub fn click(edit world: World, at: Vec2) {
  world.point(Hand { at })
  world.point(Hand { at, is_pressed: true })
  world.point(Hand { at })
}

pub fn bite(edit world: World, root: RootId) {
  world.nibble(root, :reader)
  while world.mouse.is_busy() { world.step() }
}

// Frees the turnip, by the largest bites that let go of nothing.
pub fn land_all(edit world: World) {
  while not world.is_won() {
    loads = world.plant.tug.loads()
    root = List
      .filled_by(loads.size, id => id)
      .sorted_by(id => -loads[id])
      .first_where(id => loads[id] > 0 and Aim(world.plant, id).dropped.is_empty())
    bite(edit world, root else panic("every bite lets go of something"))
  }
}

// Gets hold of all that's wanted, and lets go of all that's dreaded, without freeing the turnip.
pub fn please_all(edit world: World) {
  for hope in copy world.hopes {
    if not hope.is_dread { water(edit world, hope.kind) }
  }

  for hope in copy world.hopes.filter(hope => hope.is_dread) {
    thing = first_of(world, hope.kind)
    while world.plant.tug.roots.all.find_where(root => root.is_living and root.clasps == thing)
        is some(root) {
      bite(edit world, root)
      expect not world.is_won()
    }
  }
}
