// The turnip's flight into the sky, and how its beard hangs there.
import shading { Vec2, cos, direction, exp, sin, smoothstep, vec2 }
import ./plot
import ./sheet { Sheet }

// The roots have time to blaze before anything gives.
const suspense_seconds = 0.55

// How far the turnip rises.
pub const height = 98.0

// `age` is the time since the turnip left the ground. `ruffle` is what the pointer does to the
// beard.
pub type Flight { pub readonly age: F32 = -suspense_seconds, ruffle: Sheet = Sheet() }

pub fn Flight.new() -> Flight { Flight {} }

pub fn Flight.step(edit self, seconds: F32) {
  @age += seconds
  @ruffle.step(seconds, _ => Vec2.zero())
}

// The pointer has moved by `sweep`, to a place in the sky.
pub fn Flight.comb(edit self, at: Vec2, sweep: Vec2) {
  var rest = at
  for _ in 0..5 { rest = at - lift(rest, @age) }
  @ruffle.jolt(rest, sweep.normalize_or_zero() * min(sweep.length() * 7, 20))
}

// The turnip goes first, and the farthest roots are torn out last.
pub fn delay(rest: Vec2) -> F32 { (rest - plot.tail_tip).length() / 115 }

// How far a place in the roots has been carried at this age. It overshoots a little, and then
// sways.
pub fn lift(rest: Vec2, age: F32) -> Vec2 {
  out = rest - plot.tail_tip
  flown = max(age - delay(rest), 0)
  progress = 1 - exp(flown * -1.15) * (cos(flown * 1.4) + sin(flown * 1.4) * 0.7)
  droop = out.x * out.x * (0.002 - out.y * 0.000017)
  spread = vec2(out.x * (0.42 - out.y * 0.004), out.y * 0.18 + droop)
  breeze =
    vec2(sin(age * 0.8 - out.y * 0.05), sin(age * 1.1 - out.x * 0.045)) * (out.length() * 0.03)
  (spread + breeze + vec2(0, sin(age * 0.7) * 1.2 - height)) * progress
}

// The angle by which a thing that was buried here swings in the beard.
pub fn Flight.swing(self, rest: Vec2) -> F32 {
  (sin(@age * 1.2 + rest.x * 0.08) * 0.16 + @ruffle.offset_at(rest).x * -0.04)
    * smoothstep(0, 2, @age - delay(rest))
}

// How far the flight has moved something that's `offset` from its anchor.
pub fn Flight.carry(self, anchor: Vec2, offset: Vec2 = Vec2.zero()) -> Vec2 {
  if @age <= 0 { return Vec2.zero() }
  lift(anchor, @age) + @ruffle.offset_at(anchor) + offset.rotate(direction(@swing(anchor))) - offset
}

test "nothing moves at first, and then the whole plot stays clear of the ground" {
  var flight = Flight()
  expect flight.carry(plot.tail_tip) == Vec2.zero()
  for step in 0..1200 {
    flight.step(1.0 / 60.0)
    for x in [-104, 0, 104] {
      expect step < 300 or plot.depth + flight.carry(vec2(F32(x), plot.depth)).y < -10
    }
  }
}

test "combing moves the part of the beard that's under the pointer" {
  var flight = Flight { age: 10 }
  (near, far) = (vec2(-60, 30), vec2(60, 30))
  flight.comb(near + flight.carry(near), vec2(3, 0))
  for _ in 0..8 { flight.step(1.0 / 60.0) }
  expect flight.ruffle.offset_at(near).x > 1 and flight.ruffle.offset_at(far).length() < 0.01
}
