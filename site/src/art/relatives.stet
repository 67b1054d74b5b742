// Poses the seven in a row, each holding the waist of the one in front.
import shading { Vec2, abs, direction, fract, sin, smoothstep, vec2 }
import ../family { Relative }
import ../world { World }
import ./costumes { Mood }
import ./shapes { Shape, dot, line, oval, placed, stroke }

// `lean` is the angle by which the body tips backward.
data Pose { relative: Relative, hips: Vec2, feet: Vec2, lean: F32, mood: Mood }

// Where Grandfather has hold of the leaves.
pub fn fist(world: World) -> Vec2 { pose(world, :grandfather).on_body(vec2(-7, -3.2)) }

// A place just above a relative's hair or hat.
pub fn over_head(world: World, relative: Relative) -> Vec2 {
  posed = if world.flight.age > 0 { tumble(world, relative) } else { pose(world, relative) }
  posed.nose() - vec2(0, costumes.head_scale(relative) * relative.size * 4.4)
}

pub fn drawing(world: World) -> List<Shape> {
  if world.flight.age > 0 { return aftermath(world) }

  var parts = List<Shape>(), handhold = fist(world)
  for relative in Relative.all {
    posed = pose(world, relative)
    parts += posed.drawing(handhold)
    if posed.mood == :straining { parts += posed.sweat(world.time) }
    handhold = posed.on_body(vec2(1.7, -1.3))
  }

  parts
}

// They're drawn from the back of the row, since each one falls into the lap of the next.
fn aftermath(world: World) -> List<Shape> {
  Relative.all.reversed().flat_map(relative => {
    posed = tumble(world, relative)
    match posed.mood {
      :sulking => posed.drawing(posed.on_body(vec2(-3.4, -1.6))) + posed.drizzle(world.time)
      :frightened => posed.drawing(posed.on_body(vec2(-4.6, -6.4))) + posed.shock(world.time)
      else => posed.drawing(posed.on_body(vec2(sin(world.time * 7 + relative.x) - 6, -9.5)))
    }
  })
}

// How this relative would take it if the turnip came up now.
pub fn feeling(world: World, relative: Relative) -> Mood {
  claim (result == :overjoyed)
    == every hope in world.hopes { hope.relative != relative or world.pleases(hope) }

  hope = world.hopes.first_where(it => it.relative == relative) else return :overjoyed
  if world.pleases(hope) { return :overjoyed }
  if hope.is_dread { :frightened } else { :sulking }
}

fn pose(world: World, relative: Relative) -> Pose {
  effort = world.family.lean(relative)
  feet = world.land.on_ground(relative.x)
  tremble =
    sin(world.time * 31 + relative.x) * 0.012 * effort + sin(world.time * 1.5 + relative.x) * 0.03
  Pose {
    relative,
    hips: feet + direction(effort * 0.7 - 1.57) * (6.6 * relative.size),
    feet,
    lean: effort * 0.68 - 0.08 + tremble,
    mood: if effort > 0.45 { :straining } else { :calm },
  }
}

// They all fall on their backs. The pleased kick for a while, and get up to jump for joy. The
// others soon sit up and slump, or scramble to their feet and quake.
fn tumble(world: World, relative: Relative) -> Pose {
  (age, mood) = (world.flight.age - relative.x * 0.005, feeling(world, relative))
  rises_at: F32 = if mood == :overjoyed { 4.4 } else { 1.4 }
  fallen = smoothstep(-0.4, 0.3, age) * smoothstep(rises_at + 0.6, rises_at, age)
  risen = smoothstep(rises_at, rises_at + 0.6, age)
  (shift, lean, legs): (Vec2, F32, F32) = match mood {
    :sulking => (vec2(2, 4.2), -0.26, 1.2)
    :frightened => (vec2(sin(age * 38) * 0.35, 0.3), 0.06, 0.3)
    else =>
      (vec2(0, -abs(sin(age * 4 + relative.x)) * 3 * smoothstep(5, 5.5, age)) / relative.size, 0, 0)
  }

  hips = world.land.on_ground(relative.x)
    + (vec2(0, -6.6).mix(vec2(7, -2.6), fallen) + shift * risen) * relative.size
  kick = fallen * (2.3 + sin(age * 9 + relative.x) * 0.3) + legs * risen
  Pose {
    relative,
    hips,
    feet: hips + direction(1.57 + kick) * (6.6 * relative.size),
    lean: 0.12 + fallen * 1.15 + lean * risen,
    mood,
  }
}

fn Pose.nose(self) -> Vec2 { @on_body(costumes.nose(@relative)) }

fn Pose.on_body(self, place: Vec2) -> Vec2 {
  @hips + place.rotate(direction(@lean)) * @relative.size
}

fn Pose.drawing(self, hands: Vec2) -> List<Shape> {
  body = placed(costumes.drawing(@relative, @mood), @hips, angle: @lean, scale: @relative.size)
  @arm(-1, hands - vec2(0.3, 1) * @relative.size) + @leg(-1) + @leg(1) + body + @arm(0.3, hands)
}

fn Pose.arm(self, shoulder_x: F32, hand: Vec2) -> List<Shape> {
  size = @relative.size
  [
    stroke(costumes.sleeves(@relative), @on_body(vec2(shoulder_x, -5.2)), hand, 0.95 * size)
      .tapered(0.35)
      .bowed(-0.5 * size),
    oval(:skin, hand.x, hand.y, 0.75 * size, 0.75 * size),
  ]
}

fn Pose.leg(self, side: F32) -> List<Shape> {
  size = @relative.size
  ankle = @feet + vec2(side * 1.4, -0.5) * size
  toe = ankle - direction(@lean * 0.8) * (1.6 * size)
  [
    stroke(costumes.legs(@relative), @on_body(vec2(side, 0)), ankle, 1.05 * size)
      .tapered(0.35)
      .bowed(0.3 * size),
    stroke(:wood, ankle, toe, 0.75 * size).shaded(0.75),
  ]
}

fn Pose.sweat(self, time: F32) -> List<Shape> {
  List.filled_by(2, drop => {
    age = fract(time * 0.9 + @relative.x * 0.37 + F32(drop) * 0.5)
    at = @on_body(vec2(-2, -11)) + vec2(age * (F32(drop) * 2 - 4), age * (age * 7 - 7))
    dot(:paper, at.x, at.y, 0.32).faded(smoothstep(1, 0.6, age))
  })
}

// A sulk has its own little rain cloud.
fn Pose.drizzle(self, time: F32) -> List<Shape> {
  rain = List.filled_by(3, drop => {
    (x, y) = (F32(drop) * 1.8 - 1.8, 1.2 + fract(time * 1.5 + F32(drop) * 0.4) * 2.2)
    line(:water, x, y, x - 0.2, y + 1, 0.24)
  })

  cloud = [
    oval(:stone, -1.8, 0.2, 1.7, 1.2), oval(:stone, 1.8, 0.2, 1.7, 1.2),
    oval(:stone, 0, -0.4, 2.1, 1.7),
  ]
  placed(
    rain + cloud.map(puff => puff.shaded(0.45)),
    @nose() - vec2(0, 4 + @relative.size * 6),
    scale: 0.5 + @relative.size * 0.5,
  )
}

fn Pose.shock(self, time: F32) -> List<Shape> {
  near = 2.5 + @relative.size * 3.5 + sin(time * 24) * 0.3
  List.filled_by(4, ray => {
    outward = direction(F32(ray) * 0.45 - 2.1)
    stroke(:yellow, @nose() + outward * (near + 3), @nose() + outward * near, 0.5).tapered(0.8)
  })
}
