// A number for each square unit of soil, such as how wet it is. Shaders read it too.
import shading { Vec2, fract, mix, vec2 }

const columns = 240
const rows = 72
const corner: Vec2 = vec2(-120, -6)

pub type Field { levels: List<F32> } where levels.size == columns * rows

pub fn Field.new() -> Field { Field { levels: List.filled(columns * rows, 0) } }

// Raises the field to a cone, which is 1 at its center and 0 at its radius. The outermost squares
// stay at 0, since they stand for everything beyond them.
pub fn Field.mark(edit self, at: Vec2, radius: F32) {
  center = at - corner
  (first, last) = (center - radius, center + radius + 1)
  for row in first.y.to_int_clamped(1, rows - 1)..last.y.to_int_clamped(1, rows - 1) {
    for column in first.x.to_int_clamped(1, columns - 1)..last.x.to_int_clamped(1, columns - 1) {
      edit level = @levels[row * columns + column]
      level = max(level, 1 - (vec2(F32(column), F32(row)) - center).length() / radius)
    }
  }
}

pub fn Field.fade(edit self, amount: F32) {
  for edit level in @levels { level = max(level - amount, 0) }
}

pub fn Field.at(self, place: Vec2) -> F32 {
  local = (place - corner).max(Vec2.zero()).min(vec2(columns - 1, rows - 1) - 0.001)
  first = local.y.to_int_clamped(0, rows - 2) * columns + local.x.to_int_clamped(0, columns - 2)
  above = mix(@levels[first], @levels[first + 1], fract(local.x))
  below = mix(@levels[first + columns], @levels[first + columns + 1], fract(local.x))
  mix(above, below, fract(local.y))
}

test "a mark is a cone that fades, and may hang over the edge" {
  var field = Field()
  field.mark(vec2(10, 20), 4)
  field.mark(vec2(119, 65), 4)
  expect field.at(vec2(10, 20)) == 1 and field.at(vec2(12.5, 20)) == 0.375
  expect field.at(vec2(20, 10)) == 0 and field.at(vec2(900, 900)) < 0.01
  field.fade(0.5)
  expect field.at(vec2(10, 20)) == 0.5 and field.at(vec2(12.5, 20)) == 0
}
