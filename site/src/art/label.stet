// The parcel's label. The reader can write anything on it, so the browser does the lettering.
import browser
import gpu
import graphics { RenderPass, Sampler, Texture }
import shading { Quad, Sprite, Vec2, vec2 }
import ../world { World }
import ./bubbles
import ./haul
import ./perches { Perch }

const width = 192
const height = 128

pub fn lettered(words: Str) -> Texture? {
  canvas = OffscreenCanvas(width, height)
  pen = try canvas.get_context("2d")
  pen.font = "bold 100px Georgia, serif"
  size = ((width - 20) * 100 / max(pen.measure_text(words).width, 1)).clamp(34, 104)
  pen.font = "bold {size.to_fixed(0)}px Georgia, serif"
  pen.fill_style = "#33201e"
  pen.text_align = :center
  pen.fill_text(words, width / 2, height / 2 + size * 0.35, max_width: width - 20)
  graphics.create_texture_from_image(canvas.transfer_to_image_bitmap(), sampler: Sampler {
    repeats: false,
    mipmaps: false,
  })
}

pub fn draw(edit pass: RenderPass, world: World, lettering: Texture) {
  parcel = world.plant.things.find_where(thing => thing.kind == :parcel) else return
  (at, angle) = haul.place_of(world, parcel)
  draw_at(edit pass, lettering, at, angle, 1)
}

pub fn draw_in_bubble(edit pass: RenderPass, world: World, perched: [Perch], lettering: Texture) {
  hope = world.hopes.first_where(it => it.kind == :parcel) else return
  (at, scale) = bubbles.parcel_in(perched[Int(hope.relative)])
  draw_at(edit pass, lettering, at, 0, scale)
}

fn draw_at(edit pass: RenderPass, lettering: Texture, at: Vec2, angle: F32, scale: F32) {
  sprite = Sprite { quad: Quad.rectangle(at, vec2(10.8, 7.2) * scale, angle) }
  pass.draw_sprites(gpu.Buffer.of([sprite]), :alpha, lettering)
}
