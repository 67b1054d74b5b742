// What can be buried, and where a seed puts it.
import shading { Vec2, abs, direction, vec2 }
import ./dice { Dice }
import ./plot

// To a root, each thing is a box with rounded corners, whose ends curl up by `bend`. The sizes are
// measured from its middle. The largest come first, since they're the hardest to find room for.
pub table Kind | noun: Str        | count: Size | width: F32 | height: F32 | corner: F32 | bend: F32 {
  cellar       | "cellar"         | 1           | 15.0       | 9.5         | 1.5         | 0.0
  tusk         | "mammoth's tusk" | 1           | 13.0       | 1.9         | 1.9         | 0.035
  submarine    | "submarine"      | 1           | 10.0       | 4.0         | 4.0         | 0.0
  parcel       | "parcel"         | 1           | 7.5        | 5.6         | 1.0         | 0.0
  bear         | "sleeping bear"  | 1           | 8.0        | 4.8         | 4.5         | 0.0
  piano        | "piano"          | 1           | 6.5        | 5.5         | 1.0         | 0.0
  fish         | "fossil fish"    | 1           | 8.0        | 2.8         | 2.8         | 0.0
  chest        | "treasure chest" | 1           | 5.0        | 3.8         | 1.5         | 0.0
  teapot       | "teapot"         | 1           | 4.4        | 3.2         | 3.2         | 0.0
  clock        | "alarm clock"    | 1           | 3.4        | 3.6         | 3.4         | 0.0
  boot         | "boot"           | 1           | 3.0        | 3.6         | 2.0         | 0.0
  crown        | "crown"          | 1           | 3.4        | 2.5         | 1.0         | 0.0
  spoon        | "spoon"          | 3           | 4.8        | 1.0         | 1.0         | 0.0
  stone        | "stone"          | 12          | 2.8        | 2.0         | 2.0         | 0.0
}

// There's only a parcel once the reader has said what's in it.
pub const usual: List<Kind> = Kind.all.filter(kind => kind != :parcel)

pub data Thing { kind: Kind, at: Vec2, angle: F32 = 0, scale: F32 = 1 }

// How far a place is from the thing's edge. It's negative inside.
pub fn Thing.distance(self, to: Vec2) -> F32 {
  local = (to - @at).rotate(direction(-@angle)) / @scale
  straightened = vec2(local.x, local.y + @kind.bend * local.x * local.x)
  beyond = straightened.abs() - vec2(@kind.width, @kind.height) + @kind.corner
  (beyond.max(Vec2.zero()).length() + min(max(beyond.x, beyond.y), 0) - @kind.corner) * @scale
}

// The way that leads straight away from the thing.
pub fn Thing.outward(self, at: Vec2) -> Vec2 {
  here = @distance(at)
  vec2(@distance(at + vec2(0.1, 0)) - here, @distance(at + vec2(0, 0.1)) - here).normalize_or_zero()
}

// No part of the thing is farther than this from its middle.
pub fn Thing.reach(self) -> F32 {
  vec2(@kind.width, @kind.height + @kind.bend * @kind.width * @kind.width).length() * @scale
}

// The neighbour's cottage stands here, over the cellar if there is one.
pub fn cottage_x(seed: Int) -> F32 {
  var dice = Dice(seed)
  dice.between(-78, -52)
}

pub fn bury(kinds: [Kind], seed: Int) -> List<Thing> {
  var dice = Dice(seed), buried = List<Thing>()
  for kind in Kind.all {
    if not kinds.has(kind) { continue }
    if kind == :cellar {
      buried.push(Thing { kind, at: vec2(cottage_x(seed), 15.5) })
      continue
    }

    for _ in 0..kind.count {
      if find_room(kind, buried, edit dice) is some(thing) { buried.push(thing) }
    }
  }

  buried
}

// This looks for a roomy place first, which spreads things evenly, and then settles for a snug one.
fn find_room(kind: Kind, buried: [Thing], edit dice: Dice) -> Thing? {
  for attempt in 0..6000 {
    at = vec2(dice.between(-96, 96), dice.between(6, plot.depth))
    angle = if kind is :spoon | :stone { dice.between(-3, 3) } else { dice.between(-0.45, 0.45) }
    scale: F32 = if kind == :stone { dice.between(0.6, 1.4) } else { 1 }
    thing = Thing { kind, at, angle, scale }
    if thing.fits(buried) and (attempt >= 2000 or thing.has_elbow_room(buried)) { return thing }
  }

  none
}

// Roots need this much room to pass between two things.
const gap = 4.0

fn Thing.fits(self, buried: [Thing]) -> Bool {
  reach = @reach()
  @at.y - reach * 0.7 > 6
    and @at.y + reach * 0.7 < plot.depth - 3
    and abs(@at.x) + reach < 98
    and (@at - plot.tail_tip).length() > reach + 15
    and buried.all(other => other.distance(@at) > reach + gap)
    and buried.all(other => other.kind.bend == 0 or @clears_curl_of(other))
}

// Far from a curled thing, its `distance` is too large. So this measures from along its middle.
fn Thing.clears_curl_of(self, curled: Thing) -> Bool {
  for step in -12..=12 {
    x = curled.kind.width * F32(step) / 12
    offset = vec2(x, -curled.kind.bend * x * x).rotate(direction(curled.angle)) * curled.scale
    if @distance(curled.at + offset) <= gap { return false }
  }

  true
}

fn Thing.has_elbow_room(self, buried: [Thing]) -> Bool {
  buried.all(other => (other.at - @at).length() > other.reach() + @reach() + gap)
}
