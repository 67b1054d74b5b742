// The rosette that's pinned on a prize turnip, and the confetti that falls for it.
import math { tau }
import shading { direction, fract, random, sin, smoothstep, vec2 }
import ../world { World }
import ./haul
import ./paints { Paint }
import ./shapes { Shape, block, line, oval, placed, ring }

const rosette: List<Shape> = [
  block(:blue, -2.6, 9, 1.9, 6).turned(0.25),
  block(:red, 2.6, 9, 1.9, 6).turned(-0.25),
]
  + List.filled_by(14, pleat => {
    angle = F32(pleat) * tau / 14
    at = direction(angle) * 5.4
    oval(if pleat % 2 == 0 { :red } else { :paper }, at.x, at.y, 2.4, 1.5).turned(angle)
  })
  + [
    oval(:yellow, 0, 0, 4.3, 4.3),
    ring(:red, 0, 0, 3.8, 0.15).flat(),
    // A seven, for all who were pleased.
    line(:ink, -1.4, -1.9, 1.5, -1.9, 0.45).flat(),
    line(:ink, 1.5, -1.9, -0.4, 2.2, 0.45).flat(),
  ]

const festive: [Paint; 5] = [:red, :yellow, :paper, :turnip, :grass]

pub fn drawing(world: World) -> List<Shape> {
  // It waits for the turnip to get up there.
  age = world.flight.age - 1.5
  if age <= 0 or not world.earns_rosette() { return [] }

  pin = haul.turnip_at(world) - vec2(world.plant.bulb_radius() + 2, 14)
  scale = smoothstep(0, 0.5, age) * (1.4 + sin(age * 3) * 0.05) + 0.01
  confetti(age) + placed(rosette, pin, angle: sin(age * 1.7) * 0.12 + 0.1, scale: scale)
}

fn confetti(age: F32) -> List<Shape> {
  List.filled_by(120, scrap => {
    fallen = fract(age * (0.07 + random(scrap) * 0.06) + random(scrap + 200))
    x = random(scrap + 400) * 300 - 150 + sin(age * 2 + F32(scrap)) * 3
    block(festive[scrap % 5], x, fallen * 130 - 138, 1.3, 0.7)
      .turned(age * 3 + F32(scrap))
      .flat()
      .faded(smoothstep(0, 0.6, age) * smoothstep(0, 0.05, fallen) * smoothstep(1, 0.85, fallen))
  })
}
