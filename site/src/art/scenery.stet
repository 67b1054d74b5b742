// What stands in the countryside, and suffers when it's pulled.
import shading { Vec2, abs, fract, random, saturate, sin, vec2 }
import ../land { Land }
import ../world { World }
import ./backdrop
import ./pits
import ./shapes { Shape, block, dot, line, oval, placed, scratch, stroke }

// What stands on one line of hills. It's drawn before them, so that it can sink behind them.
pub fn on_ridge(world: World, ridge: Int) -> List<Shape> {
  match ridge {
    0 => poplars(world.land) + on_hill(world.land, windmill(world.time), -40, 0, 0.9)
    1 => apple_tree(world)
    else => [-91, -33, -26, -17].flat_map(x => on_hill(world.land, sheep, F32(x), 2, 0.9))
  }
}

fn poplars(land: Land) -> List<Shape> {
  var parts = List<Shape>()
  for tree in 0..34 {
    parts += on_hill(land, poplar, random(tree) * 400 - 200, 0, 0.45 + random(tree + 9) * 0.4)
  }

  parts
}

// Things lean with the slope, as far as the pull has changed it.
fn on_hill(land: Land, drawing: [Shape], x: F32, ridge: F32, scale: F32) -> List<Shape> {
  at = backdrop.on_crest(land, x, ridge)
  slope = backdrop.on_crest(land, x + 1, ridge) - at
  placed(drawing, at, angle: slope.y.atan2(slope.x) * land.gathering(x), scale: scale)
}

const poplar: List<Shape> = [
  line(:wood, 0, 1, 0, -2, 0.3).flat().shaded(0.4),
  line(:leaf, 0, -2.6, 0, -6.5, 1.4).tapered(0.6).flat().shaded(-0.06),
]

const sheep: List<Shape> = [
  line(:ink, -0.7, 0.5, -0.7, -1, 0.16).flat(),
  line(:ink, 0.7, 0.5, 0.7, -1, 0.16).flat(),
  oval(:paper, 0, -1.8, 1.6, 1.1),
  oval(:ink, 1.7, -2.2, 0.65, 0.5).turned(0.5),
]

fn windmill(time: F32) -> List<Shape> {
  var parts: List<Shape> = [
    block(:paper, 0, -2.5, 2.2, 4).tapered(0.45),
    block(:red, 0, -7.2, 1.7, 1.1).tapered(1).flat(),
  ]
  for sail in 0..4 {
    parts += placed(
      [block(:wood, 2.8, 0.35, 2.6, 0.5).flat()],
      vec2(0, -6.5),
      angle: time * 0.6 + F32(sail) * 1.571,
    )
  }

  parts
}

// The tree goes down until its crown rests on the hill, and the apples shake.
fn apple_tree(world: World) -> List<Shape> {
  sunk = saturate(world.land.gathering(88) * 1.25)
  var parts: List<Shape> = [
    line(:wood, 0, 1, 0, -11, 1.2).tapered(0.4).bowed(0.5).shaded(0.4),
    oval(:leaf, -4, -12, 4, 3.4).shaded(0.15),
    oval(:leaf, 4, -12.2, 4, 3.5).shaded(0.15),
    oval(:leaf, 0, -15, 5, 4.6),
  ]
  for apple in 1..12 {
    at = shading.direction(F32(apple) * 2.4) * F32(apple).sqrt() * vec2(1.9, 1.15)
    parts.push(
      oval(:red, at.x + sin(world.time * 17 + at.y * 9) * sunk * 0.15, at.y - 13.8, 0.62, 0.62)
    )
  }

  placed(parts, backdrop.on_crest(world.land, 88, 1) + vec2(0, sunk * 10.5), angle: sunk * -0.12)
}

pub fn fences(world: World) -> List<Shape> {
  fence(world.land, -176, world.cottage_x - 12)
    + fence(world.land, world.cottage_x + 13, -15)
    + fence(world.land, 76, 176)
}

// The rails keep their length, so they bow as the posts are drawn together.
fn fence(land: Land, from: F32, to: F32) -> List<Shape> {
  var rails = List<Shape>(), posts = List<Shape>(), last: (Vec2, Vec2)? = none
  for index in 0..=((to - from) / 6).to_int_clamped() {
    x = from + F32(index) * 6
    foot = land.on_ground(x)
    along = (land.on_ground(x + 2) - land.on_ground(x - 2)).normalize_or_zero()
    top = foot + vec2(along.y + random(index) * 0.1, -along.x) * 5.2
    posts.push(stroke(:wood, foot, top, 0.45))
    if last is some((last_foot, last_top)) {
      bow = abs(foot.x - x) * -0.2 - land.pull * 0.55
      rails.push(stroke(:wood, last_foot.mix(last_top, 0.8), foot.mix(top, 0.8), 0.32).bowed(bow))
      rails.push(
        stroke(:wood, last_foot.mix(last_top, 0.4), foot.mix(top, 0.4), 0.32).bowed(bow * 0.7)
      )
    }

    last = (foot, top)
  }

  rails.map(rail => rail.shaded(-0.25)) + posts
}

const walls: List<Shape> = [
  block(:paper, 0, -5, 8.6, 5.2),
  block(:stone, 0, 0.6, 9, 1.2).rounded(0.5),
  block(:blue, 4.2, -3.9, 1.9, 3.3).rounded(0.6),
  dot(:yellow, 3.2, -3.6, 0.3),
  block(:leaf, -3.4, -5.4, 3.3, 1.9),
  block(:sun, -3.4, -5.4, 1.9, 1.9),
  scratch(-3.4, -7.2, -3.4, -3.6),
  scratch(-5.2, -5.4, -1.6, -5.4),
]

// As the cottage sags, its roof slips, its chimney keels over and its wall cracks.
fn house(sag: F32) -> List<Shape> {
  roof = [
    block(:stone, 4.6 + sag, -17.5, 1.2, 2.6).turned(sag * 0.7),
    block(:red, 0, -13.4, 10.8, 3.9).tapered(0.5).rounded(0.6).shaded(0.2),
    scratch(-8.5, -12, 8.5, -12).bowed(sag * 1.4).faded(0.4),
    scratch(-6.8, -14.6, 6.8, -14.6).bowed(sag * 1.4).faded(0.4),
  ]
  cracks = [scratch(0.6, -8.5, 1.6, -6), scratch(1.6, -6, 0.5, -3.6), scratch(0.5, -3.6, 1.3, -0.6)]
  walls
    + cracks.map(crack => crack.faded(sag))
    + placed(roof, vec2(1.4, 1.5) * sag, angle: sag * -0.13)
}

pub fn cottage(world: World) -> List<Shape> {
  smoke = List.filled_by(6, puff => {
    age = fract(world.time * 0.12 + F32(puff) / 6)
    dot(:paper, 4.6 + age * age * 7 + sin(age * 9), -20 - age * 11, 0.6 + age * 1.6)
      .faded(0.7 - age * 0.7)
  })

  (left, right) =
    (world.land.on_ground(world.cottage_x - 7), world.land.on_ground(world.cottage_x + 7))
  sag = pits.collapse(world)
  placed(
    smoke + house(sag),
    left.mix(right, 0.5) + vec2(1.5, 7.5) * sag,
    angle: (right.y - left.y) / 14 * (1 - sag) - sag * 0.27,
  )
}
