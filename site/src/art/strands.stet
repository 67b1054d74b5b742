// Draws the roots, and the hairs on them.
import gpu
import graphics { RenderPass }
import shading { Quad, Rgba, Vec2, abs, direction, random, saturate, sin, smoothstep, vec2 }
import ../plant { Plant }
import ./stage { Stage, corner_of }

const hairs_per_root = 8

// One root, as the GPU sees it.
pub data Strand { from: Vec2, to: Vec2, radius: F32, born: F32 }

pub fn of(grown: Plant) -> List<Strand> {
  loads = grown.tug.loads()
  List.filled_by(grown.joints.size, id => Strand {
    from: grown.joints[grown.tug.roots.all[id].parent].at,
    to: grown.joints[id].at,
    radius: 0.045 + F32(loads[id]).pow(0.42) * 0.022,
    born: grown.joints[id].born,
  })
}

pub fn draw(edit pass: RenderPass, stage: Stage, strands: gpu.Buffer<Strand>) {
  pass.draw_quads(
    strands,
    :alpha,
    strand => strand.quad(stage, 0.16),
    (pixel, strand) => stage.paint(:ink)
      .with_alpha(stage.coverage(strand.distance(pixel.position_2d()) - 0.16) * 0.5),
  )
  pass.draw_quads(
    strands,
    :alpha,
    strand => strand.quad(stage, 0),
    (pixel, strand) => strand.color_at(stage, pixel.position_2d()),
  )
}

fn Strand.quad(self, stage: Stage, margin: F32) -> Quad {
  Quad.stroke(@from, @to, @radius + margin + stage.pixel)
}

fn Strand.distance(self, at: Vec2) -> F32 {
  span = @to - @from
  along = saturate((at - @from).dot(span) / max(span.length_squared(), 0.0001))
  (at - @from - span * along).length() - @radius
}

fn Strand.color_at(self, stage: Stage, at: Vec2) -> Rgba {
  stage.paint(:root).with_alpha(stage.coverage(@distance(at)))
}

// Hairs have no state. Each is worked out from its root and its number, and curls across a quad.
pub fn draw_hairs(edit pass: RenderPass, stage: Stage, strands: gpu.Buffer<Strand>) {
  view = pass.camera
  pass.draw(
    :triangles,
    strands.size * hairs_per_root * 6,
    1,
    :alpha,
    (vertex, _) => {
      hair = vertex / 6
      strand = try strands.items().get(hair / hairs_per_root)
      span = strand.hair_span(stage, hair)
      (along, across) = (corner_of(vertex).x, corner_of(vertex).y - 0.5)
      aside = across * (0.9 + stage.pixel * 2)
      at = strand.from.mix(strand.to, random(hair))
        + span * along
        + span.normalize_or_zero().perpendicular() * aside
      (view.project(at), shading.vec3(along, aside, random(hair + 1) - 0.5))
    },
    (_, place, _) => {
      distance = abs(place.y - place.x * place.x * place.z * 0.8)
      thinness = min(0.07 / stage.pixel, 0.8) * (1 - place.x * 0.7)
      stage.paint(:root).with_alpha(saturate(1 - distance / max(stage.pixel, 0.06)) * thinness)
    },
  )
}

fn Strand.hair_span(self, stage: Stage, hair: Size) -> Vec2 {
  side = F32(hair % 2) * 2 - 1
  sway = sin(stage.time * 1.1 + @to.x * 0.2 + random(hair) * 3) * 0.1
  turn = direction(side * (0.5 + random(hair + 2) * 0.9) + sway)
  length = (0.6 + random(hair + 3).powi(3) * 2) * smoothstep(0.1, 2.5, stage.time - @born)
  (@to - @from).normalize_or_zero().rotate(turn) * length
}
