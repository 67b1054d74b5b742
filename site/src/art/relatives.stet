// Poses the seven in a row, each holding the waist of the one in front.
import shading { Vec2, abs, direction, fract, sin, smoothstep, vec2 }
import ../family { Relative }
import ../world { World }
import ./costumes { Mood }
import ./shapes { Shape, dot, oval, placed, stroke }

// `lean` is the angle by which the body tips backward.
data Pose { relative: Relative, hips: Vec2, feet: Vec2, lean: F32, mood: Mood }

// Where Grandfather has hold of the leaves.
pub fn fist(world: World) -> Vec2 { pose(world, :grandfather).on_body(vec2(-7, -3.2)) }

pub fn drawing(world: World) -> List<Shape> {
  if world.flight.age > 0 { return rejoicing(world) }

  var parts = List<Shape>(), handhold = fist(world)
  for relative in Relative.all {
    posed = pose(world, relative)
    parts += posed.drawing(handhold)
    if posed.mood == :straining { parts += posed.sweat(world.time) }
    handhold = posed.on_body(vec2(1.7, -1.3))
  }

  parts
}

// They're drawn from the back of the row, since each one falls into the lap of the next.
fn rejoicing(world: World) -> List<Shape> {
  Relative.all.reversed().flat_map(relative => {
    posed =
      tumble(relative, world.land.on_ground(relative.x), world.flight.age - relative.x * 0.005)
    posed.drawing(posed.on_body(vec2(sin(world.time * 7 + relative.x) - 6, -9.5)))
  })
}

fn pose(world: World, relative: Relative) -> Pose {
  effort = world.family.lean(relative)
  feet = world.land.on_ground(relative.x)
  tremble =
    sin(world.time * 31 + relative.x) * 0.012 * effort + sin(world.time * 1.5 + relative.x) * 0.03
  Pose {
    relative,
    hips: feet + direction(effort * 0.7 - 1.57) * (6.6 * relative.size),
    feet,
    lean: effort * 0.68 - 0.08 + tremble,
    mood: if effort > 0.45 { :straining } else { :calm },
  }
}

// They all fall on their backs, kick for a while, and get up to jump for joy.
fn tumble(relative: Relative, ground: Vec2, age: F32) -> Pose {
  fallen = smoothstep(-0.4, 0.3, age) * smoothstep(5, 4.4, age)
  hop = vec2(0, -abs(sin(age * 4 + relative.x)) * 3 * smoothstep(5, 5.5, age))
  hips = ground + hop + vec2(0, -6.6).mix(vec2(7, -2.6), fallen) * relative.size
  kick = fallen * (2.3 + sin(age * 9 + relative.x) * 0.3)
  Pose {
    relative,
    hips,
    feet: hips + direction(1.57 + kick) * (6.6 * relative.size),
    lean: 0.12 + fallen * 1.15,
    mood: :overjoyed,
  }
}

fn Pose.on_body(self, place: Vec2) -> Vec2 {
  @hips + place.rotate(direction(@lean)) * @relative.size
}

fn Pose.drawing(self, hands: Vec2) -> List<Shape> {
  body = placed(costumes.drawing(@relative, @mood), @hips, angle: @lean, scale: @relative.size)
  @arm(-1, hands - vec2(0.3, 1) * @relative.size) + @leg(-1) + @leg(1) + body + @arm(0.3, hands)
}

fn Pose.arm(self, shoulder_x: F32, hand: Vec2) -> List<Shape> {
  size = @relative.size
  [
    stroke(costumes.sleeves(@relative), @on_body(vec2(shoulder_x, -5.2)), hand, 0.95 * size)
      .tapered(0.35)
      .bowed(-0.5 * size),
    oval(:skin, hand.x, hand.y, 0.75 * size, 0.75 * size),
  ]
}

fn Pose.leg(self, side: F32) -> List<Shape> {
  size = @relative.size
  ankle = @feet + vec2(side * 1.4, -0.5) * size
  toe = ankle - direction(@lean * 0.8) * (1.6 * size)
  [
    stroke(costumes.legs(@relative), @on_body(vec2(side, 0)), ankle, 1.05 * size)
      .tapered(0.35)
      .bowed(0.3 * size),
    stroke(:wood, ankle, toe, 0.75 * size).shaded(0.75),
  ]
}

fn Pose.sweat(self, time: F32) -> List<Shape> {
  List.filled_by(2, drop => {
    age = fract(time * 0.9 + @relative.x * 0.37 + F32(drop) * 0.5)
    at = @on_body(vec2(-2, -11)) + vec2(age * (F32(drop) * 2 - 4), age * (age * 7 - 7))
    dot(:paper, at.x, at.y, 0.32).faded(smoothstep(1, 0.6, age))
  })
}
