// The part of the world that the window shows.
import shading { Camera2d, Vec2, vec2 }

// `aspect` is the window's width over its height.
pub data Camera { aspect: F32 = 2 }

pub fn Camera.view(self) -> Camera2d {
  height = max(108, 204 / @aspect)
  size = vec2(height * @aspect, height)

  // Most of a tall window's spare room goes to the sky.
  Camera2d { top_left: vec2(-size.x / 2, -48 - (height - 108) * 0.7), size }
}

// `uv` runs from (0, 0) to (1, 1) across the window.
pub fn Camera.to_world(self, uv: Vec2) -> Vec2 { @view().top_left + uv * @view().size }
