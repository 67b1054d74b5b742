// A rubber sheet that's laid over the countryside. A push on one part drags its neighbors along,
// and a jolt spreads as a ripple.
import shading { Vec2, exp, fract, vec2 }

const columns = 45
const rows = 13
const spacing = 8.0
const corner: Vec2 = vec2(-176, -16)
pub const knot_count = columns * rows

// Each knot is drawn toward its goal by `stiffness`, and toward its neighbors by `tension`.
const stiffness = 34.0
const tension = 110.0
const damping = 3.6

pub type Sheet { offsets: List<Vec2>, velocities: List<Vec2> }
  where offsets.size == knot_count and velocities.size == knot_count

pub fn Sheet.new() -> Sheet {
  still = List.filled(knot_count, vec2(0, 0))
  Sheet { offsets: still, velocities: still }
}

pub fn place_of(knot: Size) -> Vec2 {
  corner + vec2(F32(knot % columns), F32(knot / columns)) * spacing
}

pub fn knot_near(place: Vec2) -> Size {
  local = (place - corner) / spacing + 0.5
  local.y.to_int_clamped(0, rows - 1) * columns + local.x.to_int_clamped(0, columns - 1)
}

// `goal` gives the offset at which a knot would rest by itself. The sheet's two ends are pinned.
pub fn Sheet.step(edit self, seconds: F32, goal: fn(Size) -> Vec2) {
  for row in 0..rows {
    (above, below) = (max(row - 1, 0) * columns, min(row + 1, rows - 1) * columns)
    for column in 1..columns - 1 {
      knot = row * columns + column
      around = @offsets[knot - 1]
        + @offsets[knot + 1]
        + @offsets[above + column]
        + @offsets[below + column]
      force = (around - @offsets[knot] * 4) * tension + (goal(knot) - @offsets[knot]) * stiffness
      @velocities[knot] += (force - @velocities[knot] * damping) * seconds
    }
  }

  for knot in 0..knot_count { @offsets[knot] += @velocities[knot] * seconds }
}

pub fn Sheet.jolt(edit self, at: Vec2, velocity: Vec2) {
  for knot in 0..knot_count {
    @velocities[knot] += velocity * exp(-(place_of(knot) - at).length_squared() / 200)
  }
}

pub fn Sheet.offset_at(self, place: Vec2) -> Vec2 {
  local = ((place - corner) / spacing).max(Vec2.zero()).min(vec2(columns - 1, rows - 1) - 0.001)
  first = local.y.to_int_clamped(0, rows - 2) * columns + local.x.to_int_clamped(0, columns - 2)
  above = @offsets[first].mix(@offsets[first + 1], fract(local.x))
  below = @offsets[first + columns].mix(@offsets[first + columns + 1], fract(local.x))
  above.mix(below, fract(local.y))
}
