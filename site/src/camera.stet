// The part of the world that the window shows.
import shading { Camera2d, Vec2, clamp, mix, vec2 }

const closest_zoom = 4.0

// `aspect` is the window's width over its height. As `skyward` goes from 0 to 1, the whole scene
// draws back and follows the turnip up. The reader can zoom in on a part of that scene, whose top
// left `corner` is measured from (0, 0) to (1, 1) across it.
pub data Camera { aspect: F32 = 2, skyward: F32 = 0, zoom: F32 = 1, corner: Vec2 = Vec2.zero() }

// What was at `from` in the window has moved to `to`, and grown by `scale`.
pub data Pinch { from: Vec2, to: Vec2, scale: F32 }

// All that the window shows when it isn't zoomed in.
pub fn Camera.scene(self) -> Camera2d {
  needed = vec2(204, 108).mix(vec2(300, 160), @skyward)
  height = max(needed.y, needed.x / @aspect)
  size = vec2(height * @aspect, height)

  // Most of a tall window's spare room goes to the sky.
  top = mix(-48, -134, @skyward) - (height - needed.y) * 0.7
  Camera2d { top_left: vec2(-size.x / 2, top), size }
}

pub fn Camera.view(self) -> Camera2d {
  whole = @scene()
  Camera2d { top_left: whole.top_left + @corner * whole.size, size: whole.size / @zoom }
}

// `uv` runs from (0, 0) to (1, 1) across the window.
pub fn Camera.to_world(self, uv: Vec2) -> Vec2 { @view().top_left + uv * @view().size }

pub fn Camera.follow(edit self, pinch: Pinch) {
  held = @corner + pinch.from / @zoom
  @zoom = clamp(@zoom * pinch.scale, 1, closest_zoom)
  @corner = (held - pinch.to / @zoom).map(it => clamp(it, 0, 1 - 1 / @zoom))
}

// On the way up it zooms out too, so that nobody misses the flight.
pub fn Camera.rise_to(edit self, skyward: F32) {
  if skyward > @skyward {
    @follow(Pinch { from: vec2(0.5, 0.5), to: vec2(0.5, 0.5), scale: 0.96 })
  }

  @skyward = skyward
}

test "zooming keeps what's under the pointer there, and never leaves the scene" {
  var camera = Camera {}
  at = vec2(0.8, 0.7)
  before = camera.to_world(at)
  camera.follow(Pinch { from: at, to: at, scale: 100 })
  expect camera.view().size == vec2(54, 27) and (camera.to_world(at) - before).length() < 0.01
  camera.follow(Pinch { from: at, to: vec2(50, 50), scale: 1 })
  expect camera.view().top_left == vec2(-108, -48)
  for step in 0..100 { camera.rise_to(F32(step) / 100) }
  expect camera.view() == camera.scene()
}
