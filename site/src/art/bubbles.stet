// The family's thought bubbles, and the marks on what they're thinking of.
import math { tau }
import shading { Vec2, clamp, cos, direction, mix, smoothstep, vec2 }
import ../family { Relative }
import ../hopes { Hope }
import ../things { Kind, Thing }
import ../world { World }
import ./costumes
import ./curios
import ./haul
import ./perches { Perch }
import ./relatives
import ./shapes { Shape, block, dot, line, oval, placed }

// A bubble is drawn with this radius, about its middle.
const drawn_radius = 10.0

pub fn drawing(world: World, perched: [Perch]) -> List<Shape> {
  world.hopes.flat_map(hope => trail(world, hope.relative, perched))
    + world.hopes.flat_map(hope => {
      perch = perched[Int(hope.relative)]
      placed(bubble(world, hope), perch.at, scale: perch.radius / drawn_radius)
    })
}

// The thinker's face is on it too, so it's plain whose it is, however far off they stand.
fn bubble(world: World, hope: Hope) -> List<Shape> {
  face = costumes.head(hope.relative, relatives.feeling(world, hope.relative))
  background(hope)
    + placed(
      curios.drawing(hope.kind, world.time),
      if hope.kind == :tusk { tusk_at } else { picture_at },
      angle: if hope.kind == :spoon { -0.6 } else { 0 },
      scale: picture_scale(hope.kind),
    )
    + placed(emblem(hope), vec2(-4.4, -5.9))
    + placed(face, vec2(-3.4, 6), scale: 0.85)
    + placed(if world.pleases(hope) { tick } else { cross }, vec2(3.6, 6.2))
}

// A tusk is as pale as the burst, so it lies on dark earth.
fn background(hope: Hope) -> List<Shape> {
  if not hope.is_dread { return cloud }
  if hope.kind == :tusk { burst + [dot(:topsoil, 0, 0, 7.1)] } else { burst }
}

const picture_at: Vec2 = vec2(0.3, -1)

// A tusk's ends curl up, so it lies lower, clear of the emblem.
const tusk_at: Vec2 = vec2(0, 1.2)

fn picture_scale(kind: Kind) -> F32 { 6.6 / Thing { kind, at: Vec2.zero() }.reach() }

// Where the middle of the parcel is in a bubble, and its scale there.
pub fn parcel_in(perch: Perch) -> (Vec2, F32) {
  scale = perch.radius / drawn_radius
  (perch.at + picture_at * scale, picture_scale(:parcel) * scale)
}

const cloud: List<Shape> = List.filled_by(11, puff => {
  at = direction(F32(puff) * tau / 11) * 7
  oval(:paper, at.x, at.y, 2.8, 2.8)
}) + [dot(:paper, 0, 0, 8.2), dot(:water, 0, 0, 7.4).shaded(-0.45)]

const burst: List<Shape> = List.filled_by(14, spike => {
  angle = F32(spike) * tau / 14
  at = direction(angle) * 8
  block(:red, at.x, at.y, 2.4, 1.9).tapered(1).turned(angle + tau / 4).shaded(0.45)
}) + [oval(:yellow, 0, 0, 7.6, 7.6).shaded(-0.55)]

// Each thing that's wanted or dreaded wears its emblem on its upper edge. The marks grow with the
// bubbles, so they show on a phone.
pub fn marks(world: World, perched: [Perch]) -> List<Shape> {
  scale = clamp(perched[0].radius * 0.075, 0.9, 1.6)
  var parts = List<Shape>()
  for id, thing in world.plant.things {
    hope = world.hopes.first_where(it => it.kind == thing.kind) else continue
    (at, angle) = haul.place_of(world, id)
    upward = vec2(0, if cos(thing.angle) < 0 { 1 } else { -1 }).rotate(direction(angle))
    parts += placed(emblem(hope), at + upward * (thing.kind.height + scale * 2), scale: scale)
  }

  parts
}

// A heart for what's wanted, and a warning sign for what's dreaded.
fn emblem(hope: Hope) -> List<Shape> {
  if hope.is_dread { warning } else { heart }
}

const heart: List<Shape> = [
  oval(:paper, 0, 0, 2.5, 2.5),
  dot(:red, -0.8, -0.5, 1),
  dot(:red, 0.8, -0.5, 1),
  block(:red, 0, 0.35, 1.08, 1.08).turned(tau / 8).flat(),
]

const warning: List<Shape> = [
  block(:yellow, 0, -0.2, 2.9, 2.4).tapered(1).rounded(0.3),
  line(:ink, 0, -0.9, 0, 0.5, 0.36).flat(),
  dot(:ink, 0, 1.4, 0.38),
]

const tick: List<Shape> = [
  oval(:paper, 0, 0, 2.6, 2.6),
  dot(:leaf, 0, 0, 2.2),
  line(:paper, -1.2, 0.1, -0.4, 1, 0.38).flat(),
  line(:paper, -0.4, 1, 1.2, -1, 0.38).flat(),
]

const cross: List<Shape> = [
  oval(:paper, 0, 0, 2.6, 2.6),
  line(:ink, -1.1, -1.1, 1.1, 1.1, 0.38).flat(),
  line(:ink, -1.1, 1.1, 1.1, -1.1, 0.38).flat(),
]

// Beads lead down from a bubble until they're below all the others, and sweep on to its thinker.
// They fade as the turnip rises between the two.
fn trail(world: World, relative: Relative, perched: [Perch]) -> List<Shape> {
  opacity = smoothstep(0.25, 0, world.camera.skyward)
  if opacity == 0 { return [] }

  perch = perched[Int(relative)]
  floor = perched.map(it => it.at.y + it.radius).max() else panic("there are no perches")
  (start, end) = (perch.at + vec2(0, perch.radius), relatives.over_head(world, relative))
  (turn, bend) = (vec2(start.x, floor), vec2(end.x, mix(floor, end.y, 0.45)))
  (drop, sweep) = (floor - start.y, (end - turn).length())
  count = ((drop + sweep) / (1.2 + perch.radius * 0.12)).to_int_clamped(2, 60)
  List.filled_by(count, bead => {
    progress = (F32(bead) + 0.5) / F32(count)
    along = progress * (drop + sweep)
    share = (along - drop) / sweep
    at = if along < drop {
      start + vec2(0, along)
    } else {
      turn.mix(bend, share).mix(bend.mix(end, share), share)
    }

    radius = mix(0.6, 0.25, progress) + perch.radius * 0.035
    oval(:paper, at.x, at.y, radius, radius).faded(opacity)
  })
}
