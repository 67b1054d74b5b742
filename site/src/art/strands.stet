// Draws the roots.
import gpu
import graphics { Blend, RenderPass }
import shading { Rgb, Rgba, Vec2, clamp, direction, exp, saturate, sin, smoothstep, sqrt, vec2 }
import ../flight { Flight }
import ../roots { RootId }
import ../world { World, spurt_seconds }
import ./stage { Stage, corner_of }

// One end of a root, which lies at `slack` until it's pulled to `taut`.
pub data End { slack: Vec2, taut: Vec2, anchor: Vec2, shivers_at: F32 }

// A doomed root is one that the bite being aimed would kill.
pub type Fate = living | doomed | dead

// One root, as the GPU sees it.
pub data Strand {
  from: End,
  to: End,
  radius: F32,
  born: F32,
  from_tail: F32,
  tautness: F32,
  fate: Fate,
}

spec fn Strand.shows(self, world: World, id: Int) -> Bool {
  tug = world.plant.tug
  0 <= id < tug.roots.all.size
    and tug.roots.all[id].parent <= id
    and identical(@from.slack, world.plant.joints[tug.roots.all[id].parent].at)
    and identical(@to.slack, world.plant.joints[id].at)
    and (tug.is_free() or (@tautness >= 1) == tug.is_enough(id))
    and (@fate == :dead) == (not tug.roots.all[id].is_living)
    and (@fate == :doomed)
      == (tug.roots.all[id].is_living
        and world.aim is some(aim)
        and not aim.after.roots.is_living(id))
}

pub fn of(world: World) -> List<Strand> {
  spec all = world.plant.tug.roots.all
  spec unbitten = range_list(0, all.size).filter(id => not all[id].is_bitten)
  claim result.size == unbitten.size
  claim every place, id in unbitten { result[place].shows(world, id) }

  var found = List<Strand>()
  for id, root in world.plant.tug.roots.all {
    // The mouse has eaten a bitten root, which leaves a gap in its strand.
    if root.is_bitten { continue }
    found.push(Strand {
      from: end_of(world, root.parent),
      to: end_of(world, id),
      radius: 0.045 + F32(world.strain.girths[id]).pow(0.42) * 0.022,
      born: world.plant.joints[id].born,
      from_tail: world.plant.joints[id].from_tail,
      tautness: world.strain.tautness[id],
      fate: fate_of(world, id),
    })
  }

  found
}

fn end_of(world: World, id: RootId) -> End {
  joint = world.plant.joints[id]
  End {
    slack: joint.at,
    taut: world.strain.taut_places[id],
    anchor: joint.anchor,
    shivers_at: world.strain.shivers_at[id],
  }
}

fn fate_of(world: World, id: RootId) -> Fate {
  if not world.plant.tug.roots.is_living(id) { return :dead }
  if world.aim is some(aim) and not aim.after.roots.is_living(id) { :doomed } else { :living }
}

// This leaps to about 1 as a shiver arrives, and then dies away.
fn End.shiver(self, stage: Stage) -> F32 {
  since = max(stage.time - @shivers_at, 0)
  saturate(since * 25) * exp(since * -3.5)
}

fn Strand.place_of(self, end: End, stage: Stage) -> Vec2 {
  quiver = direction((stage.time - end.shivers_at) * 48) * (end.shiver(stage) * 0.5)
  offset = end.slack.mix(end.taut, stage.tightness()) - end.anchor
  in_soil = stage.land.moved(end.anchor) + offset + quiver
  if @fate is :dead { in_soil } else { in_soil + stage.flight.carry(end.anchor, offset: offset) }
}

// Where the root starts and ends now. A new one is still creeping out of its parent.
pub fn Strand.ends(self, stage: Stage) -> (Vec2, Vec2) {
  from = @place_of(@from, stage)
  (from, from.mix(@place_of(@to, stage), clamp((stage.time - @born) / spurt_seconds, 0.05, 1)))
}

// Under a pull, slack roots dim and taut ones burn. Only one whose bite would be enough is white.
pub fn Strand.color(self, stage: Stage) -> Rgb {
  if @fate is :dead { return stage.paint(:clay).mix(stage.paint(:stone), 0.2) }
  if @fate is :doomed { return stage.paint(:water) }

  strained = stage.paint(:root)
    .mix(stage.paint(:clay), 0.62)
    .mix(stage.paint(:glow), smoothstep(0.1, 0.5, sqrt(@tautness)))
    .mix(stage.paint(:blaze), smoothstep(0.3, 1, @tautness))
    .mix(shading.white, shading.step(1, @tautness))
  stage.paint(:root)
    .mix(stage.paint(:paper), stage.airiness())
    .mix(strained, stage.tightness())
    .mix(stage.paint(:blaze) * 1.25, @to.shiver(stage))
}

pub fn draw(edit pass: RenderPass, stage: Stage, strands: gpu.Buffer<Strand>) {
  draw_strokes(edit pass, stage, strands, :alpha, strand => Brush {
    color: stage.paint(:ink).with_alpha(0.5 - stage.airiness() * 0.25),
    radius: strand.radius + 0.14,
  })

  if stage.land.pull > 0.01 {
    draw_strokes(edit pass, stage, strands, :add, strand => strand.halo(stage))
  }

  draw_strokes(edit pass, stage, strands, :alpha, strand => Brush {
    color: strand.color(stage).opaque(),
    radius: strand.radius,
  })
}

// The roots that come up leave their channels in the soil.
pub fn draw_channels(edit pass: RenderPass, stage: Stage, strands: gpu.Buffer<Strand>) {
  if stage.flight.age <= 0 { return }
  draw_strokes(edit pass, Stage { ..stage, flight: Flight() }, strands, :alpha, strand => Brush {
    color: stage.paint(:hollow).opaque(),
    radius: strand.radius + 0.08,
  })
}

// Pulses of light run along a taut strand, toward the turnip.
fn Strand.halo(self, stage: Stage) -> Brush {
  pulse = 0.75 + 0.25 * sin(@from_tail * 0.35 + stage.time * 6)
  heat = sqrt(@tautness) * stage.land.pull * pulse
  Brush { color: stage.paint(:glow).with_alpha(heat * 0.2), radius: @radius, blur: heat * 3 }
}

data Brush { color: Rgba, radius: F32, blur: F32 = 0 }

// A place on a stroke, measured along it from its start, and across it from its middle.
data Bristle { at: Vec2, length: F32, brush: Brush }

fn draw_strokes(
  edit pass: RenderPass,
  stage: Stage,
  strands: gpu.Buffer<Strand>,
  blend: Blend,
  brush_for: pure fn(Strand) -> Brush,
) {
  view = pass.camera
  pass.draw(
    :triangles,
    strands.size * 6,
    1,
    blend,
    (vertex, _) => {
      strand = try strands.items().get(vertex / 6)
      (from, to) = strand.ends(stage)
      (brush, corner, length) = (brush_for(strand), corner_of(vertex), (to - from).length())
      at = (corner * 2 - 1) * (brush.radius + brush.blur + stage.pixel) + vec2(corner.x * length, 0)
      (
        view.project(from + at.rotate((to - from).normalize_or_zero())),
        Bristle { at, length, brush },
      )
    },
    (_, bristle, _) => bristle.color(stage),
  )
}

fn Bristle.color(self, stage: Stage) -> Rgba {
  distance = (@at - vec2(clamp(@at.x, 0, @length), 0)).length() - @brush.radius
  glow = saturate(1 - distance / max(@brush.blur, 0.001)).powi(3)
  @brush.color.rgb()
    .with_alpha(@brush.color.a * (if @brush.blur > 0 { glow } else { stage.coverage(distance) }))
}
