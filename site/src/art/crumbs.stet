// The crumbs of soil, which live on the GPU.
import gpu
import graphics { RenderPass }
import shading { Rgba, Vec2, abs, direction, fract, random, smoothstep, vec2 }
import ../field { Field }
import ../mouse { Mouse }
import ../plot
import ./backdrop
import ./stage { Stage, corner_of }

const count = 64_000

// The crumbs thin out and end this far from the turnip.
const reach = 160.0

// `grain` is a random number from 0 to 1, which gives the crumb its shape and its tone.
pub data Crumb {
  home: Vec2,
  radius: F32,
  grain: F32,
  offset: Vec2 = Vec2.zero(),
  velocity: Vec2 = Vec2.zero(),
}

pub fn scatter() -> gpu.Buffer<Crumb> {
  gpu.Buffer.filled_by(count, index => {
    x = (random(index) * 2 - 1) * reach
    Crumb {
      home: vec2(x, plot.ground_at(x) + 2 + random(index + count) * plot.depth),
      radius: 0.22 + random(index + 2 * count).powi(4) * 0.45,
      grain: random(index + 3 * count),
    }
  })
}

// The mouse kicks crumbs back past her, and her burrow holds them aside until they trickle home.
pub fn flow(edit crumbs: gpu.Buffer<Crumb>, digger: Mouse, seconds: F32) {
  (burrow, nose, kick) = (digger.burrow, digger.at, digger.velocity * -9)
  crumbs.each((_, edit crumb) => {
    at = crumb.home + crumb.offset
    kicked = kick.rotate(direction(crumb.grain * 2 - 1)) * smoothstep(6, 0, (at - nose).length())

    // A few crumbs are loose, and drop from the roof to the floor.
    fall = vec2(0, burrow.at(at) * 130)
    shove = if fract(crumb.grain * 31) < 0.12 { fall } else { slope(burrow, at) * -330 }
    crumb.velocity += (kicked + shove - crumb.offset * 7 - crumb.velocity * 7) * seconds
    crumb.offset += crumb.velocity * seconds
  })
}

fn slope(burrow: Field, at: Vec2) -> Vec2 {
  (across, down) = (vec2(0.5, 0), vec2(0, 0.5))
  vec2(burrow.at(at + across) - burrow.at(at - across), burrow.at(at + down) - burrow.at(at - down))
    * smoothstep(0.1, 0.5, burrow.at(at))
}

pub fn draw(edit pass: RenderPass, stage: Stage, crumbs: gpu.Buffer<Crumb>) {
  view = pass.camera
  pass.draw(
    :triangles,
    count * 6,
    1,
    :alpha,
    (vertex, _) => {
      crumb = try crumbs.items().get(vertex / 6)
      local = corner_of(vertex) * 2.4 - 1.2
      (
        view.project(stage.land.moved(crumb.home + crumb.offset) + local * crumb.radius),
        Facet { local, color: crumb.color(stage), crumb },
      )
    },
    (_, facet, _) => facet.shaded(stage),
  )
}

fn Crumb.color(self, stage: Stage) -> Rgba {
  earth = backdrop.stratum(stage, @home) * (0.7 + @grain * (0.55 + min(@offset.length(), 3) * 0.4))
  grit = smoothstep(0.985, 1, @grain) * 0.4
  earth.mix(stage.paint(:stone), grit).with_alpha(smoothstep(reach, reach - 25, abs(@home.x)))
}

// A place on a crumb, measured in its radii.
data Facet { local: Vec2, color: Rgba, crumb: Crumb }

// A crumb is a blunt square, lit from above.
fn Facet.shaded(self, stage: Stage) -> Rgba {
  turned = @local.rotate(direction(@crumb.grain * 90)).abs()
  distance = (max(turned.x, turned.y) * 0.6 + turned.length() * 0.55 - 1) * @crumb.radius
  (@color.rgb() * (1 - @local.y * 0.3)).with_alpha(stage.coverage(distance) * @color.a)
}
