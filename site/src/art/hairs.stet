// The root hairs. They have no state, since each is worked out from its root and its number.
import gpu
import graphics { RenderPass }
import shading { Rgb, Rgba, Vec2, abs, direction, random, saturate, sin, smoothstep }
import ../plant { hairs_per_root }
import ./stage { Stage, corner_of }
import ./strands { Strand }

// A place on the quad that a hair curls across. `along` runs from 0 to 1.
data Fiber { along: F32, aside: F32, curl: F32, color: Rgb }

pub fn draw(edit pass: RenderPass, stage: Stage, roots: gpu.Buffer<Strand>) {
  view = pass.camera
  pass.draw(
    :triangles,
    roots.size * hairs_per_root * 6,
    1,
    :alpha,
    (vertex, _) => {
      (hair, corner) = (vertex / 6, corner_of(vertex))
      strand = try roots.items().get(hair / hairs_per_root)
      (from, to) = strand.ends(stage)
      span = (to - from).normalize_or_zero().rotate(bearing(strand, hair, stage))
      aside = (corner.y - 0.5) * (0.9 + stage.pixel * 2)
      at = from.mix(to, random(hair))
        + span * corner.x
        + span.normalize_or_zero().perpendicular() * aside
      curl = random(hair + 1) - 0.5
      (view.project(at), Fiber { along: corner.x, aside, curl, color: strand.color(stage) })
    },
    (_, fiber, _) => fiber.shaded(stage),
  )
}

// The hair's length, and its angle to its root. A pull sweeps it back.
fn bearing(strand: Strand, hair: Size, stage: Stage) -> Vec2 {
  side = F32(hair % 2) * 2 - 1
  sway = sin(stage.time * 1.1 + strand.from_tail * 0.2 + random(hair) * 3) * 0.1
  angle = side * (0.5 + random(hair + 2) * 0.9) * (1 - stage.land.pull * 0.5) + sway
  length = (0.6 + random(hair + 3).powi(3) * 2) * smoothstep(0.1, 2.5, stage.time - strand.born)
  direction(angle)
    * (if strand.fate is :dead { length * 0.5 } else { length * (1 + stage.airiness() * 0.8) })
}

// A hair is thinner than a pixel, so it's drawn a pixel wide and that much fainter.
fn Fiber.shaded(self, stage: Stage) -> Rgba {
  distance = abs(@aside - @along * @along * @curl * 0.8)
  opacity = min(0.07 / stage.pixel, 0.8) * (1 - @along * 0.7)
  @color.with_alpha(saturate(1 - distance / max(stage.pixel, 0.06)) * opacity)
}
