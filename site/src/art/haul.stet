// Puts the turnip and the buried things where they are now, in the ground or in the sky.
import shading { Vec2, sin, smoothstep }
import ../plot
import ../roots { ThingId }
import ../tug { landed_has_just_what_has_landed }
import ../world { World }
import ./curios
import ./relatives
import ./shapes { Shape, placed }
import ./turnip

pub fn things(world: World) -> List<Shape> {
  var parts = List<Shape>()
  for id, thing in world.plant.things {
    (at, angle) = place_of(world, id)
    parts += placed(curios.drawing(thing.kind, world.time), at, angle: angle, scale: thing.scale)
  }

  parts
}

// Where a thing's middle is, and the angle by which it's turned.
pub fn place_of(world: World, id: ThingId) -> (Vec2, F32) {
  require id < world.plant.things.size

  // The flight carries just the things that an unbroken strand joins to the turnip.
  spec buried_at = world.plant.things[id].at
  claim if world.plant.tug.has_landed(id) {
    identical(result.0, world.land.moved(buried_at) + world.flight.carry(buried_at))
  } else {
    identical(result.0, world.land.moved(buried_at))
  }

  proof landed_has_just_what_has_landed(world.plant.tug, world.plant.things.size, id)
  thing = world.plant.things[id]
  in_soil = world.land.moved(thing.at)
  if not world.harvest.has(id) { return (in_soil, thing.angle) }
  (in_soil + world.flight.carry(thing.at), thing.angle + world.flight.swing(thing.at))
}

// Where the tip of the turnip's tail is.
pub fn turnip_at(world: World) -> Vec2 {
  world.land.moved(plot.tail_tip) + world.flight.carry(plot.tail_tip)
}

pub fn bulb(world: World) -> List<Shape> {
  (age, tail) = (world.flight.age, turnip_at(world))
  fist = if age > 0 { none } else { relatives.fist(world) - tail }
  drawing = turnip.drawing(world.plant.bulb_radius(), world.time, fist, world.family.effort)
  placed(drawing, tail, angle: sin(age * 1.3) * smoothstep(0, 1, age) * 0.12)
}

// Whatever has come up leaves a hole of its own shape. The turnip's crater is in pits.stet.
pub fn holes(world: World) -> List<Shape> {
  if world.flight.age <= 0 { return [] }

  var parts = List<Shape>()
  for id in world.harvest {
    thing = world.plant.things[id]
    parts += placed(
      curios.drawing(thing.kind, 0),
      world.land.moved(thing.at),
      angle: thing.angle,
      scale: thing.scale,
    )
  }

  parts.map(part => Shape { ..part.flat(), paint: :hollow, shade: 0 })
}
