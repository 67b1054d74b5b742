// The watering can, and the water that has left it.
import gpu
import graphics { RenderPass }
import shading { Quad, Vec2, smoothstep, vec2 }
import ../world { World }
import ./shapes { Shape, block, dot, line, oval, placed, ring }
import ./stage { Stage }

// The rose is at the origin, so that the can tips about the pointer.
const can: List<Shape> = [
  ring(:metal, 10.2, 1.4, 2.3, 0.3).shaded(0.3),
  line(:metal, 5.4, 4, 0.8, 0.5, 0.7).tapered(0.45).shaded(0.3),
  block(:metal, 7.2, 2.2, 3.1, 2.9).tapered(0.16).rounded(0.5).shaded(0.2),
  oval(:ink, 7.2, -0.6, 2.3, 0.4),
  block(:yellow, 0.6, 0.4, 1.3, 0.7).tapered(0.65).turned(2.2),
  dot(:red, 7.2, 2.3, 1.2),
  dot(:yellow, 7.2, 2.3, 0.45),
]

pub fn can_in_hand(world: World) -> List<Shape> {
  hand = world.hand else return []
  if world.can_water() { placed(can, hand.at, angle: world.can_tilt * -0.85) } else { [] }
}

data Droplet { at: Vec2, tail: Vec2 = Vec2.zero() }

pub fn draw_water(edit pass: RenderPass, stage: Stage, world: World) {
  droplets = world.plant.beads.map(bead => Droplet { at: world.land.moved(bead.at) })
    + world.water.drops.map(drop => Droplet {
      at: world.land.moved(drop.at),
      tail: drop.velocity * -0.03,
    })

  pass.draw_quads(
    gpu.Buffer.of(droplets),
    :alpha,
    droplet => Quad.stroke(droplet.at + vec2(0, 0.1), droplet.at + droplet.tail, 0.36),
    (pixel, _) => {
      distance = (pixel.uv - 0.5).length()
      stage.paint(:water)
        .mix(stage.paint(:paper), smoothstep(0.25, 0, distance))
        .with_alpha(smoothstep(0.5, 0.3, distance) * 0.9)
    },
  )
}
