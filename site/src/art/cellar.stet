// The neighbour's cellar, with the neighbour in it. He never looks up from his newspaper.
import shading { random, sin, vec2 }
import ./paints { Paint }
import ./shapes { Shape, block, dot, line, oval, placed, ring, scratch }

pub fn drawing(time: F32) -> List<Shape> {
  room
    + placed(lamp, vec2(2, -7.5), angle: sin(time * 1.7) * 0.2)
    + placed(neighbour, vec2(4, 7.2), angle: sin(time * 1.4) * 0.07)
}

const room: List<Shape> = [block(:wood, 0, 0, 14.5, 9).shaded(0.72)]
  + bricks()
  + ladder()
  + shelf(-3.4, 0)
  + shelf(0.6, 2)
  + stores

fn bricks() -> List<Shape> {
  var laid = List<Shape>()
  for side in [-1, 1] {
    for row in 0..6 {
      laid.push(block(:red, F32(side) * 14, F32(row) * 2.5 - 6.25, 1, 1.25))
    }

    for column in 0..10 {
      laid.push(block(:red, F32(column) * 3 - 13.5, F32(side) * 8.5, 1.5, 1))
    }
  }

  List.filled_by(laid.size, brick => laid[brick].rounded(0.3).shaded(0.15 + random(brick) * 0.45))
}

fn ladder() -> List<Shape> {
  List.filled_by(7, rung => line(:wood, 9.8, F32(rung) * 2 - 6, 12, F32(rung) * 2 - 6, 0.2))
    + [line(:wood, 9.8, -7.3, 9.8, 7.3, 0.25), line(:wood, 12, -7.3, 12, 7.3, 0.25)]
}

const preserves: [Paint; 4] = [:red, :yellow, :grass, :turnip]

fn shelf(y: F32, first_flavor: Size) -> List<Shape> {
  var parts: List<Shape> = [block(:wood, -7, y, 5.8, 0.25)]
  for jar in 0..5 {
    x = F32(jar) * 2.15 - 11.3
    parts.push(block(preserves[(jar + first_flavor) % 4], x, y - 1.3, 0.8, 1.05).rounded(0.45))
    parts.push(block(:paper, x, y - 2.4, 0.7, 0.25))
  }

  parts
}

const stores: List<Shape> = [
  oval(:wood, -9.8, 4.7, 2.7, 2.7),
  ring(:metal, -9.8, 4.7, 2.2, 0.15),
  line(:yellow, -9.8, 5, -9.8, 6, 0.3),
  block(:yellow, -4, 6.3, 2.2, 1.1).rounded(0.6),
  dot(:wood, -4.8, 6.1, 0.35),
  dot(:wood, -3.2, 6.6, 0.28),
]

const lamp: List<Shape> = [
  dot(:sun, 0, 4, 4).faded(0.05),
  dot(:sun, 0, 3, 2.4).faded(0.12),
  scratch(0, 0, 0, 2),
  dot(:sun, 0, 2.8, 0.7).shaded(-0.5),
  block(:leaf, 0, 2, 1.4, 0.55).tapered(0.7),
]

const neighbour: List<Shape> = [
  line(:wood, -2.6, -0.7, 3.4, -0.7, 0.22).bowed(0.7),
  line(:wood, 1.6, -0.2, 3, -6.6, 0.3),
  line(:stone, 0.6, -2.3, -2.8, -0.9, 0.7).bowed(0.8),
  oval(:red, -3.3, -0.5, 1, 0.5),
  oval(:blue, 0.8, -3.8, 1.7, 2.2),
  oval(:paper, 1.6, -6.8, 0.8, 0.9),
  oval(:skin, 0.6, -7, 1.4, 1.4),
  oval(:skin, -0.8, -6.7, 0.45, 0.4),
  ring(:ink, -0.1, -7.2, 0.45, 0.07).flat(),
  line(:paper, -0.6, -6.2, 0.4, -6, 0.25),
  block(:paper, -2.5, -5, 1.3, 1.7).turned(-0.25),
  scratch(-3.5, -5.6, -1.9, -6),
  scratch(-3.3, -4.9, -1.7, -5.3),
  line(:blue, 0.8, -4.6, -1.3, -3.9, 0.5).bowed(-0.5),
]
