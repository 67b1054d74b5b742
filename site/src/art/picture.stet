// Draws the world, from back to front.
import browser
import gpu
import graphics { Frame, RenderPass }
import ../world { World }
import ./backdrop
import ./paints { Paints }
import ./stage { Stage }
import ./strands
import ./turnip
import ./scenery
import ./weather
import ./hairs
import ./relatives
import ./crumbs
import ./watering
import ./curios
import ./shapes { Shape, placed }
import ../plot

pub fn draw(
  world: World,
  paints: Paints,
  soil: gpu.Buffer<crumbs.Crumb>,
  canvas: HTMLCanvasElement,
) {
  frame = Frame.new(canvas)
  view = world.camera.view()
  stage = Stage {
    paints,
    time: world.time,
    pixel: view.size.y / F32(frame.height),
    wetness: world.water.wetness,
    land: world.land,
  }

  roots = gpu.Buffer.of(strands.of(world.plant))
  frame.render_to_screen(paints.of(:paper), (edit pass) => {
    pass.camera = view
    draw_country(edit pass, stage, world)
    crumbs.draw(edit pass, stage, soil)
    hairs.draw(edit pass, stage, roots)
    shapes.draw(edit pass, stage, scenery.foreground(world) + buried(world))
    strands.draw(edit pass, stage, roots)
    shapes.draw(edit pass, stage, turnip_in(world) + relatives.drawing(world))
    watering.draw_water(edit pass, stage, world)
    if world.hand is some(hand) {
      shapes.draw(edit pass, stage, watering.can_at(hand.at, world.can_tilt))
    }
  })
}

fn draw_country(edit pass: RenderPass, stage: Stage, world: World) {
  pass.fill(pixel => backdrop.sky(stage, pixel.position_2d()))
  shapes.draw(edit pass, stage, weather.drawing(world.time, world.land.pull, stage.paints.is_night))
  for ridge in 0..3 {
    shapes.draw(edit pass, stage, scenery.on_ridge(world, ridge))
    pass.fill_with_alpha(:alpha, pixel => backdrop.hills(stage, pixel.position_2d(), F32(ridge)))
  }

  pass.fill_with_alpha(:alpha, pixel => backdrop.ground(stage, pixel.position_2d()))
}

fn buried(world: World) -> List<Shape> {
  world.plant.things.flat_map(
    thing => placed(
      curios.drawing(thing.kind, world.time),
      world.land.moved(thing.at),
      angle: thing.angle,
      scale: thing.scale,
    )
  )
}

fn turnip_in(world: World) -> List<Shape> {
  tail = world.land.moved(plot.tail_tip)
  fist = relatives.fist(world) - tail
  placed(turnip.drawing(world.plant.bulb_radius(), world.time, fist, world.family.effort), tail)
}
