// The canvas, and the GPU that draws the book on it.
import browser
import gpu
import graphics
import shading { Vec2, vec2 }
import ./art/paints { Paints }
import ./art/picture { Picture }
import ./book { Book }

pub var canvas: HTMLCanvasElement? = none

// This is none until the browser has answered.
pub var has_gpu: Bool? = none
var was_gpu_lost = false

pub fn show_on(element: HTMLCanvasElement) { @canvas = element }

// A browser may take its GPU away, as after a long sleep, and then have none for a while.
task find_gpu {
  loop {
    @has_gpu = await gpu.start()
    if @has_gpu == true {
      await gpu.lost()
      (@has_gpu, @was_gpu_lost) = (none, true)
    }

    await sleep(2s)
  }
}

// Gives the canvas a pixel for each that it covers, and returns its size in CSS pixels.
pub fn fit(screen: HTMLCanvasElement) -> Vec2 {
  graphics.resize_to_display(screen)
  vec2(F32(max(screen.client_width, 1)), F32(max(screen.client_height, 1)))
}

// `picture` is what's kept on the GPU from frame to frame, so a new GPU needs a new one.
pub fn draw(
  edit picture: Picture?,
  book: Book,
  label: Str,
  paints: Paints,
  seconds: F32,
  screen: HTMLCanvasElement,
) {
  if replace(edit @was_gpu_lost, false) { picture = none }
  if picture is none { picture = Picture(book.world) }
  if edit picture is some(shown) {
    shown.write_label(label)
    shown.update(book.world, seconds)
    shown.draw(book.world, paints, book.blankness, screen)
  }
}
