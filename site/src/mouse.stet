// The mouse, who burrows after the pointer and gnaws through the root that she's sent to.
import shading { Vec2, direction, vec2 }
import ./field { Field }
import ./plot
import ./roots { RootId }

const top_speed = 48.0
const gnawing_seconds = 0.7
const track_spacing = 1.3

data Errand { root: RootId, at: Vec2 }

// `at` is her nose. `track` trails behind it like a rope, through her body to the tip of her tail.
pub type Mouse {
  pub readonly at: Vec2,
  pub readonly velocity: Vec2 = Vec2.zero(),
  pub readonly track: List<Vec2>,
  pub readonly burrow: Field = Field(),
  pub readonly gnawed_for: F32 = 0,
  goal: Vec2,
  errand: Errand? = none,
}

pub fn Mouse.new() -> Mouse {
  at = vec2(-12, 8)
  Mouse { at, goal: at, track: List.filled_by(15, link => at - vec2(F32(link) * track_spacing, 0)) }
}

pub fn Mouse.is_busy(self) -> Bool { @errand is not none }

// The root that she has been sent to bite.
pub fn Mouse.target(self) -> RootId? { @errand?.root }

pub fn Mouse.call(edit self, to: Vec2) { @goal = plot.within_soil(to) }

// She comes up to see what she has done.
pub fn Mouse.climb_out(edit self) {
  // By surfacing some way off and then running along the grass, she ends up on her feet.
  @goal = if @at.y > -2.3 { vec2(-32, -3) } else { vec2(-8, -3) }
}

pub fn Mouse.send(edit self, root: RootId, at: Vec2) {
  (@errand, @goal, @gnawed_for) = (Errand { root, at }, at, 0)
}

pub fn Mouse.call_off(edit self) { (@errand, @gnawed_for) = (none, 0) }

// Returns the root that she has just bitten through, if any.
pub fn Mouse.step(edit self, seconds: F32) -> RootId? {
  claim if result is none {
    @target() == old @target()
  } else {
    result == old @target() and @target() is none
  }

  @run_toward(@errand?.at else @goal, seconds)

  // The earth flows back into her burrow behind her.
  @burrow.fade(seconds / 9)
  for link in [2, 4, 6] { @burrow.mark(@track[link], 5.6) }

  errand = copy (try @errand)
  if (errand.at - @at).length() < 1 { @gnawed_for += seconds }
  if @gnawed_for < gnawing_seconds { return none }

  (@errand, @gnawed_for) = (none, 0)
  errand.root
}

fn Mouse.run_toward(edit self, goal: Vec2, seconds: F32) {
  wanted = (goal - @at).normalize_or_zero() * min((goal - @at).length() * 4.5, top_speed)
  @velocity = @velocity.mix(wanted, seconds * 16)
  @at += @velocity * seconds
  @track[0] = @at
  for link in 1..@track.size {
    var behind = (@track[link] - @track[link - 1]).normalize() else vec2(-1, 0)

    // Her back is stiff, so she turns round in an arc, and never folds in two.
    if link > 1 {
      behind = bent_gently((@track[link - 1] - @track[link - 2]) / track_spacing, behind)
    }

    @track[link] = @track[link - 1] + behind * track_spacing
  }
}

fn bent_gently(from: Vec2, toward: Vec2) -> Vec2 {
  from.rotate(direction(from.cross(toward).atan2(from.dot(toward)).clamp(-0.25, 0.25)))
}

test "she has to get to a root, and gnaw for a while, before it parts" {
  var mouse = Mouse(), bites = List<RootId>()
  mouse.send(7, vec2(84, 8))
  for step in 0..600 {
    mouse.call(vec2(0, -30))
    if mouse.step(1.0 / 60.0) is some(root) {
      bites.push(root)
      expect 162 < step < 190  // She runs for at least 2 seconds, and gnaws for 0.7.
      expect mouse.burrow.at(vec2(40, 8)) > 0.5 and mouse.burrow.at(vec2(40, 20)) == 0
    }
  }

  expect bites == [7]
  expect (mouse.at - vec2(0, 1.5)).length() < 0.1 and mouse.burrow.at(vec2(80, 8)) < 0.35
}
