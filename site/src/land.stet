// How the countryside puckers when the roots are pulled. Everything keeps its resting place, and
// is moved by the Land only as it's drawn.
import shading { Vec2, abs, exp, mix, saturate, sin, smoothstep, vec2 }
import ./plant { Plant }
import ./plot
import ./sheet { Sheet, knot_count }

// `drawstring` has the offset that a full pull asks of each knot of the sheet.
pub type Land { sheet: Sheet, drawstring: List<Vec2>, pub readonly pull: F32 = 0 }

pub fn Land.new() -> Land {
  Land { sheet: Sheet(), drawstring: List.filled(knot_count, vec2(0, 0)) }
}

// Only soil that has living roots in it is drawn toward the turnip.
pub fn Land.thread(edit self, grown: Plant) {
  var root_counts = List.filled(knot_count, F32(0))
  for id, joint in grown.joints {
    if grown.tug.roots.is_living(id) { root_counts[sheet.knot_near(joint.at)] += 1 }
  }

  for knot, root_count in root_counts {
    inward = plot.tail_tip - sheet.place_of(knot)
    @drawstring[knot] = inward * (saturate(root_count / 10) * 19 / (inward.length() + 50))
  }
}

pub fn Land.step(edit self, pull: F32, seconds: F32) {
  @pull = pull
  @sheet.step(seconds, knot => @drawstring[knot] * pull)
}

// Soil that a bitten root lets go of springs away from the turnip.
pub fn Land.recoil(edit self, at: Vec2, speed: F32) {
  @sheet.jolt(at, (at - plot.tail_tip).normalize_or_zero() * speed)
}

// Where something that rests at this place is now.
pub fn Land.moved(self, rest: Vec2) -> Vec2 {
  offset = @sheet.offset_at(rest)

  // Ground that's squeezed from the side has to buckle, and the turnip lifts a mound of its own.
  folds = (sin(rest.x * 0.23) - 0.3) * abs(offset.x) * 0.42 * exp(-max(rest.y, 0) / 16)
  mound = @pull * 2.6 * exp(-(rest - plot.tail_tip).length_squared() / 700)
  rest + offset + vec2(0, folds - mound)
}

pub fn Land.on_ground(self, x: F32) -> Vec2 { @moved(vec2(x, plot.ground_at(x))) }

// The reverse of `moved`.
pub fn Land.rest_of(self, place: Vec2) -> Vec2 {
  var rest = place
  for _ in 0..4 { rest += place - @moved(rest) }
  rest
}

// How tightly the country on this side of the turnip is gathered, from 0 to about 1.
pub fn Land.gathering(self, x: F32) -> F32 {
  (left, right) = (@sheet.offset_at(vec2(-60, 22)).x, -@sheet.offset_at(vec2(60, 22)).x)
  mix(left, right, smoothstep(-70, 70, x)) / 10 + @pull * 0.3
}
