// Draws the world, from back to front.
import browser
import gpu
import graphics { Frame }
import ../world { World }
import ./backdrop
import ./paints { Paints }
import ./stage { Stage }
import ./strands

pub fn draw(world: World, paints: Paints, canvas: HTMLCanvasElement) {
  frame = Frame.new(canvas)
  view = world.camera.view()
  stage = Stage { paints, time: world.time, pixel: view.size.y / F32(frame.height) }
  roots = gpu.Buffer.of(strands.of(world.plant))
  frame.render_to_screen(paints.of(:paper), (edit pass) => {
    pass.camera = view
    pass.fill(pixel => backdrop.color_at(stage, pixel.position_2d()))
    strands.draw(edit pass, stage, roots)
  })
}
