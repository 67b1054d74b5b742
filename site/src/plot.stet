// The lie of the land while nobody pulls. The turnip grows at x = 0, the ground is near y = 0, and
// y runs down. Grandfather is about 20 units tall.
import shading { Vec2, abs, clamp, sin, smoothstep, vec2 }

// Roots can grow this far to each side, and down to the bedrock.
pub const half_width = 104.0
pub const depth = 57.0

// The turnip swells upward, so the tip of its tail never moves.
pub const tail_tip: Vec2 = vec2(0, 14)
pub const seedling_radius = 7.0
pub const full_radius = 11.0

// The ground is level where the family stands, and rolls a little farther out.
pub fn ground_at(x: F32) -> F32 {
  (sin(x * 0.055 + 2.2) * 1.6 + sin(x * 0.13) * 0.5) * smoothstep(10, 70, abs(x))
}

pub fn bulb_center(radius: F32) -> Vec2 { tail_tip - vec2(0, radius * 1.35) }

// The nearest place that's between the turf and the bedrock.
pub fn within_soil(at: Vec2) -> Vec2 {
  x = clamp(at.x, -half_width, half_width)
  vec2(x, clamp(at.y, ground_at(x) + 1.5, depth))
}
