// Draws the mouse along her track.
import shading { Vec2, sin, vec2 }
import ../world { World }
import ./shapes { Shape, block, dot, line, oval, placed, ring, scratch, stroke }

pub fn drawing(world: World) -> List<Shape> {
  (mouse, time) = (world.mouse, world.time)
  track = mouse.track.map(link => world.land.moved(link))
  chewing = if mouse.gnawed_for > 0 { sin(time * 45) } else { 0 }
  stride = sin(time * 26) * min(mouse.velocity.length() / 12, 1)
  tail(track[7..], time)
    + along(body(stride, sin(time * 2.5)), track[6], track[3])
    + along(head(chewing, world.tool == :can), track[3], track[0])
}

// A ring round the root that she would bite.
pub fn target(world: World) -> List<Shape> {
  aim = world.aim else return []
  at = world.strain.place_of(aim.root, world.plant, world.land)
  [ring(:water, at.x, at.y, 1.7 + sin(world.time * 6) * 0.15, 0.2)]
}

// Lays a drawing that faces right along a line, with its origin at the front and its back on top.
fn along(drawing: [Shape], back: Vec2, front: Vec2) -> List<Shape> {
  facing: F32 = if front.x < back.x { -1 } else { 1 }
  forward = (front - back) * facing
  placed(drawing, front, angle: forward.y.atan2(forward.x), scale: 1.3, facing: facing)
}

fn tail(links: [Vec2], time: F32) -> List<Shape> {
  wavy = List.filled_by(
    links.size,
    link => links[link] + vec2(0, sin(F32(link) * 0.8 - time * 3) * F32(link) * 0.13),
  )
  List.filled_by(
    links.size - 1,
    link => stroke(:red, wavy[link], wavy[link + 1], 0.36 - F32(link) * 0.03).shaded(-0.35).flat(),
  )
}

fn body(stride: F32, breath: F32) -> List<Shape> {
  [
    line(:skin, -0.6, 1.2, 0.3 - stride, 2.1, 0.3),
    line(:skin, -3, 1.2, -2.6 + stride, 2.1, 0.3),
    oval(:metal, -1.8, -0.1, 3, 1.9 + breath * 0.06).shaded(0.25),
    oval(:paper, -1.3, 1, 1.9, 0.6).flat(),
    line(:skin, -0.6, 1.4, stride, 2.2, 0.3),
    line(:skin, -3.2, 1.4, -2.4 - stride, 2.2, 0.34),
  ]
}

fn head(chewing: F32, is_asleep: Bool) -> List<Shape> {
  nod = chewing * 0.2
  [
    oval(:metal, -2.2, -1.9, 1, 1.1).shaded(0.45),
    block(:paper, -0.7, 0.65 + nod, 0.22, 0.35),
    line(:metal, -2.8, -0.2, -0.5, nod, 1.45).tapered(0.7).shaded(0.15),
    oval(:metal, -3.6, -1.8, 1.3, 1.35).shaded(0.15),
    dot(:red, -3.5, -1.7, 0.85).shaded(-0.35),
    if is_asleep {
      scratch(-2.1, -0.5, -1.4, -0.4).bowed(0.2)
    } else {
      dot(:ink, -1.7, -0.45, 0.3)
    },
    oval(:red, 0, nod, 0.36, 0.33).shaded(-0.25),
    line(:paper, -0.7, nod, -0.2, -1.5, 0.04).flat(),
    line(:paper, -0.7, nod, -1.6, 1.7, 0.04).flat(),
  ]
}
