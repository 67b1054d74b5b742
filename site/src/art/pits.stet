// Where the ground is torn open. A pit is cut down from the turf, wherever that has moved to, so no
// part of it can stand above the grass.
import gpu
import graphics { RenderPass }
import shading { Quad, Rgba, Vec2, abs, mix, noise, saturate, smoothstep, vec2 }
import ../plot
import ../world { World }
import ./backdrop
import ./stage { Stage }

// It reaches `mouth` to each side of `x` at the top, and `foot` from the depth of its `waist` down.
// Loose earth lies in it, from `heap` down. A pit with no mouth isn't there.
pub data Pit {
  x: F32 = 0,
  mouth: F32 = 0,
  foot: F32 = 0,
  waist: F32 = 1,
  depth: F32 = 1,
  heap: F32 = 1,
}

pub fn crater(world: World) -> Pit {
  if world.flight.age <= 0 { return Pit {} }
  depth = plot.tail_tip.y + 1
  Pit { mouth: world.plant.bulb_radius() + 2, foot: 0.5, waist: depth, depth, heap: 10.5 }
}

// How far the ground under the cottage has given way, from 0 to 1. It holds until the cellar is
// out.
pub fn collapse(world: World) -> F32 {
  has_lost_cellar = world.harvest.any(id => world.plant.things[id].kind == :cellar)
  if has_lost_cellar { smoothstep(1.2, 3, world.flight.age) } else { 0 }
}

// The earth over the cellar falls into its hole.
pub fn cave_in(world: World) -> Pit {
  fallen = collapse(world)
  Pit {
    x: world.cottage_x,
    mouth: saturate(fallen * 5) * 11.2,
    foot: 17,
    waist: 7,
    depth: 28.5,
    heap: mix(28, 9.5, fallen),
  }
}

// How much of the turf has been torn away at this place, from 0 to 1.
pub fn Pit.tear_at(self, x: F32) -> F32 { saturate((@mouth - abs(x - @x)) / 1.5) }

// How far the far lip of the pits has crumbled below the grass.
pub fn dip(stage: Stage, x: F32) -> F32 { stage.tear_at(x) * (0.2 + noise(vec2(x * 0.9, 5)) * 1.2) }

pub fn draw(edit pass: RenderPass, stage: Stage) {
  if stage.flight.age <= 0 { return }
  pass.draw_quads(
    gpu.Buffer.of([stage.crater, stage.cave_in]),
    :alpha,
    pit => Quad.square(
      stage.land.moved(vec2(pit.x, pit.depth / 2)),
      max(pit.mouth, pit.depth / 2) + 10,
    ),
    (pixel, pit) => pit.color_at(stage, stage.land.rest_of(pixel.position_2d())),
  )
}

fn Pit.color_at(self, stage: Stage, rest: Vec2) -> Rgba {
  (aside, depth) = (abs(rest.x - @x), rest.y - plot.ground_at(rest.x))
  ragged = noise(rest * 0.45) * 2.6 + noise(rest * 1.4) * 1.2 - 1.9
  outside = max(aside - mix(@mouth, @foot, smoothstep(0, @waist, depth)), depth - @depth)
    + ragged * saturate(depth / 2 + 0.3)
  lumps = noise(rest.rotate(vec2(0.8, 0.5))) * 0.65 + noise(rest * 2.3) * 0.35
  (earth, fresh) = (backdrop.stratum(stage, rest), stage.paint(:clay) * (0.55 + lumps * 0.7))

  // The far wall is in shadow, with clods standing out of it. The edges are freshly broken.
  wall = stage.paint(:hollow)
    .mix(earth, smoothstep(0.55, 0.75, lumps) * 0.45 + smoothstep(3, 0, depth) * 0.6 + 0.08)
  is_heap = stage.coverage(@heap + aside * aside * 0.03 + ragged * 0.7 - depth)
  wall
    .mix(fresh.mix(earth, 0.6), is_heap)
    .mix(fresh, stage.coverage(-outside))
    .with_alpha(
      stage.coverage(outside - 0.3 - lumps * 1.2) * stage.coverage(dip(stage, rest.x) - depth)
        * saturate(@mouth)
    )
}
