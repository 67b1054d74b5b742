// Where in the sky each relative's thought bubble sits, and how large it is.
import shading { Vec2, mix, vec2 }
import ../camera { Camera }
import ../family { Relative }

pub data Perch { at: Vec2, radius: F32 }

// A bubble is easy to read with a radius of this many pixels. On a large screen it keeps in scale
// with the family instead.
const readable_pixels = 44.0
const radius_in_scale = 7.2

// These heights clear the tallest hat, the flying beard, and the flying turnip's leaves.
const over_hats = -31.0
const over_beard = -108.0
const over_leaves = -132.0

// Each bubble is `pitch` radii to the right of the last, and every other one is `rise` radii up.
table Pattern | pitch: F32 | rise: F32 {
  row         | 2.04       | 0.0
  zigzag      | 1.14       | 1.72
}

// A clear part of the sky, and the radius that its bubbles would have if they fitted.
data Room { left: F32, right: F32, top: F32, floor: F32, best_radius: F32 }

// The perches are in the family's order. `pixels` is the picture's width on the screen. At the
// ending they float up with the turnip, so as not to hide what it holds.
pub fn of(camera: Camera, pixels: F32) -> List<Perch> {
  low = Room(Camera { ..camera, skyward: 0 }, pixels, over_hats)
  pattern: Pattern = if low.radius(:zigzag) > low.radius(:row) { :zigzag } else { :row }
  above = Room(Camera { ..camera, skyward: 1 }, pixels, over_leaves)
  beside = Room { ..above, left: 22, floor: over_beard }
  high = if above.radius(pattern) > beside.radius(pattern) { above } else { beside }
  Relative.all.map(relative => {
    (from, to) = (low.perch(relative, pattern), high.perch(relative, pattern))
    Perch {
      at: from.at.mix(to.at, camera.skyward),
      radius: mix(from.radius, to.radius, camera.skyward),
    }
  })
}

fn Room.new(camera: Camera, pixels: F32, floor: F32) -> Room {
  scene = camera.scene()
  Room {
    left: scene.top_left.x + 2,
    right: scene.top_left.x + scene.size.x - 2,
    top: scene.top_left.y + 1,
    floor,
    best_radius: max(readable_pixels * scene.size.x / pixels, radius_in_scale),
  }
}

fn Room.radius(self, pattern: Pattern) -> F32 {
  min(
    @best_radius,
    min((@right - @left) / (pattern.pitch * 6 + 2), (@floor - @top) / (pattern.rise + 2)),
  )
}

// The middle one is as near as it can be to over the middle of the family.
fn Room.perch(self, relative: Relative, pattern: Pattern) -> Perch {
  (radius, place) = (@radius(pattern), Int(relative))
  half_width = (pattern.pitch * 3 + 1) * radius
  middle = min(max(Relative.aunt.x, @left + half_width), @right - half_width)

  // Bubbles that are spread wider than the family need some height for their trails to fan out.
  spare_height = @floor - @top - (pattern.rise + 2) * radius
  bottom = @floor - min(spare_height * 0.8, half_width * 0.4)
  rise = if place % 2 == 0 { pattern.rise } else { 0 }
  Perch {
    at: vec2(middle + F32(place - 3) * pattern.pitch * radius, bottom - (1 + rise) * radius),
    radius,
  }
}
