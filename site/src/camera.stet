// The part of the world that the window shows.
import shading { Camera2d, Vec2, mix, vec2 }

// `aspect` is the window's width over its height. As `skyward` goes from 0 to 1, the view draws
// back and follows the turnip up.
pub data Camera { aspect: F32 = 2, skyward: F32 = 0 }

pub fn Camera.view(self) -> Camera2d {
  needed = vec2(204, 108).mix(vec2(300, 160), @skyward)
  height = max(needed.y, needed.x / @aspect)
  size = vec2(height * @aspect, height)

  // Most of a tall window's spare room goes to the sky.
  top = mix(-48, -134, @skyward) - (height - needed.y) * 0.7
  Camera2d { top_left: vec2(-size.x / 2, top), size }
}

// `uv` runs from (0, 0) to (1, 1) across the window.
pub fn Camera.to_world(self, uv: Vec2) -> Vec2 { @view().top_left + uv * @view().size }
