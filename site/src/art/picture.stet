// Draws the world, from back to front.
import browser
import gpu
import graphics { Frame, RenderPass, Texture }
import shading { gray, noise, smoothstep, vec2 }
import ../world { World }
import ./backdrop
import ./bubbles
import ./clods
import ./crumbs { Crumb }
import ./hairs
import ./haul
import ./label
import ./paints { Paints }
import ./perches
import ./pits
import ./prize
import ./relatives
import ./scenery
import ./shapes
import ./stage { Stage }
import ./strands { Strand }
import ./watering
import ./weather
import ./whiskers

// All that's kept on the GPU. It can be made afresh from a World, so losing the GPU loses nothing.
// `roots` is as of the world's `revision`.
pub type Picture {
  soil: gpu.Buffer<Crumb>,
  roots: gpu.Buffer<Strand>,
  revision: Int,
  label: Text = "",
  lettering: Texture? = none,
}

pub fn Picture.new(world: World) -> Picture {
  Picture {
    soil: crumbs.scatter(),
    roots: gpu.Buffer.of(strands.of(world)),
    revision: world.revision,
  }
}

pub fn Picture.update(edit self, world: World, seconds: F32) {
  crumbs.flow(edit @soil, world.mouse, seconds)
  if @revision != world.revision {
    (@roots, @revision) = (gpu.Buffer.of(strands.of(world)), world.revision)
  }
}

pub fn Picture.write_label(edit self, words: Str) {
  if words != @label { (@label, @lettering) = (words, label.lettered(words)) }
}

pub fn Picture.draw(self, world: World, paints: Paints, blankness: F32, canvas: HTMLCanvasElement) {
  frame = Frame.new(canvas)
  view = world.camera.view()
  stage = Stage {
    paints,
    time: world.time,
    pixel: view.size.y / F32(frame.height),
    wetness: world.water.wetness,
    burrow: world.mouse.burrow,
    land: world.land,
    flight: world.flight,
    crater: pits.crater(world),
    cave_in: pits.cave_in(world),
  }

  perched = perches.of(world.camera, F32(max(canvas.client_width, 1)))
  frame.render_to_screen(paints.of(:paper), (edit pass) => {
    pass.camera = view
    draw_country(edit pass, stage, world)
    crumbs.draw(edit pass, stage, @soil)
    shapes.draw(edit pass, stage, haul.holes(world))
    strands.draw_channels(edit pass, stage, @roots)
    pits.draw(edit pass, stage)
    shapes.draw(edit pass, stage, scenery.fences(world))
    clods.draw(edit pass, stage, @roots)
    hairs.draw(edit pass, stage, @roots)
    shapes.draw(edit pass, stage, haul.things(world))
    if @lettering is some(lettering) { label.draw(edit pass, world, lettering) }
    strands.draw(edit pass, stage, @roots)
    shapes.draw(
      edit pass,
      stage,
      scenery.cottage(world)
        + bubbles.marks(world, perched)
        + haul.bulb(world)
        + relatives.drawing(world)
        + prize.drawing(world)
        + bubbles.drawing(world, perched),
    )
    if @lettering is some(lettering) { label.draw_in_bubble(edit pass, world, perched, lettering) }
    watering.draw_water(edit pass, stage, world)
    shapes.draw(
      edit pass,
      stage,
      whiskers.target(world) + whiskers.drawing(world) + watering.can_in_hand(world),
    )
    draw_paper(edit pass, stage, blankness)
  })
}

fn draw_country(edit pass: RenderPass, stage: Stage, world: World) {
  pass.fill(pixel => backdrop.sky(stage, pixel.position_2d()))
  shapes.draw(edit pass, stage, weather.drawing(stage, world.camera.skyward))
  for ridge in 0..3 {
    shapes.draw(edit pass, stage, scenery.on_ridge(world, ridge))
    pass.fill_with_alpha(:alpha, pixel => backdrop.hills(stage, pixel.position_2d(), F32(ridge)))
  }

  pass.fill_with_alpha(:alpha, pixel => backdrop.ground(stage, pixel.position_2d()))
}

// The paper's grain shows through the paint, and a new page is washed in from the left.
fn draw_paper(edit pass: RenderPass, stage: Stage, blankness: F32) {
  pass.fill_with_alpha(:alpha, pixel => {
    edge = pixel.uv.x + noise(pixel.uv * vec2(3, 22)) * 0.15 + blankness * 1.25
    stage.paint(:paper).with_alpha(smoothstep(1.15, 1.25, edge))
  })

  pass.fill_with_alpha(
    :multiply,
    pixel => gray(1 - noise(vec2(pixel.x, pixel.y) * 0.6).powi(2) * 0.07).opaque(),
  )
}
