// The sun, the clouds and the birds. The time alone says where they are.
import shading { direction, modulo, random, sin, vec2 }
import ./paints { Paint }
import ./shapes { Shape, block, dot, line, oval, placed, scratch, stroke }
import ./stage { Stage }

// The sun is so far off that it keeps to its corner as the view goes `skyward`.
pub fn drawing(stage: Stage, skyward: F32) -> List<Shape> {
  (time, surprise, is_night) = (stage.time, stage.tightness(), stage.paints.is_night)
  disk = if is_night { face(surprise) } else { rays(time) + face(surprise) }
  placed(disk, vec2(-86, -36).mix(vec2(-122, -116), skyward), scale: 1 + skyward * 0.3)
    + clouds(time, if is_night { :horizon } else { :paper })
    + birds(time)
}

fn rays(time: F32) -> List<Shape> {
  List.filled_by(14, ray => {
    outward = direction(F32(ray) * 0.4488 + time * 0.05)
    stroke(:sun, outward * 7, outward * (8.6 + F32(ray % 2) * 1.3), 0.6).tapered(0.7).flat()
  })
}

fn face(surprise: F32) -> List<Shape> {
  [
    dot(:sun, 0, 0, 9).faded(0.02),
    dot(:sun, 0, 0, 7).faded(0.04),
    dot(:sun, 0, 0, 5.6),
    dot(:wood, -1.4, -0.7, 0.4 + surprise * 0.15),
    dot(:wood, 2.4, -0.7, 0.4 + surprise * 0.15),
    dot(:red, -2.8, 1.2, 1).faded(0.25),
    dot(:red, 3.6, 1.2, 1).faded(0.25),
    line(:wood, -0.9, 1.6, 1.9, 1.6, 0.16).bowed(0.7).flat().faded(1 - surprise),
    oval(:wood, 0.5, 2.2, 0.8, 0.3 + surprise * 0.7).flat().faded(surprise),
  ]
}

fn clouds(time: F32, paint: Paint) -> List<Shape> {
  puffs = [
    block(paint, 0, 0, 10, 1.7).rounded(1.7).flat(),
    dot(paint, -4.6, -1.6, 2.9),
    dot(paint, 0, -2.8, 4.2),
    dot(paint, 5, -1.2, 2.6),
  ]
  var parts = List<Shape>()
  for cloud in 0..7 {
    x = modulo(F32(cloud) * 71 + 20 + time * (0.4 + random(cloud) * 0.5), 460) - 230
    parts += placed(
      puffs,
      vec2(x, -29 - random(cloud + 7) * 12),
      scale: 0.5 + random(cloud + 3) * 0.5,
    )
  }

  parts
}

fn birds(time: F32) -> List<Shape> {
  var parts = List<Shape>()
  for bird in 0..5 {
    flap = sin(time * 7 + F32(bird) * 2) * 0.6
    wings = [scratch(-1.3, flap, 0, 0).bowed(-0.3), scratch(0, 0, 1.3, flap).bowed(-0.3)]
    x = modulo(time * 5 + 170 - F32(bird) * 3.6, 420) - 210
    parts += placed(wings, vec2(x, -38 + random(bird) * 6 + sin(x * 0.06) * 2))
  }

  parts
}
