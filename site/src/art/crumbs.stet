// The crumbs of soil, which live on the GPU.
import gpu
import graphics { RenderPass }
import shading { Quad, Rgba, Vec2, abs, direction, random, smoothstep, vec2 }
import ../plot
import ./backdrop
import ./stage { Stage, corner_of }

const count = 64_000

// The crumbs thin out and end this far from the turnip.
const reach = 160.0

// `grain` is a random number from 0 to 1, which gives the crumb its shape and its tone.
pub data Crumb { home: Vec2, radius: F32, grain: F32 }

pub fn scatter() -> gpu.Buffer<Crumb> {
  gpu.Buffer.filled_by(count, index => {
    x = (random(index) * 2 - 1) * reach
    Crumb {
      home: vec2(x, plot.ground_at(x) + 2 + random(index + count) * plot.depth),
      radius: 0.22 + random(index + 2 * count).powi(4) * 0.45,
      grain: random(index + 3 * count),
    }
  })
}

pub fn draw(edit pass: RenderPass, stage: Stage, crumbs: gpu.Buffer<Crumb>) {
  view = pass.camera
  pass.draw(
    :triangles,
    count * 6,
    1,
    :alpha,
    (vertex, _) => {
      crumb = try crumbs.items().get(vertex / 6)
      local = corner_of(vertex) * 2.4 - 1.2
      (
        view.project(stage.land.moved(crumb.home) + local * crumb.radius),
        Facet { local, color: crumb.color(stage), crumb },
      )
    },
    (_, facet, _) => facet.shaded(stage),
  )
}

fn Crumb.color(self, stage: Stage) -> Rgba {
  earth = backdrop.stratum(stage, @home) * (0.7 + @grain * 0.55)
  grit = smoothstep(0.985, 1, @grain) * 0.4
  earth.mix(stage.paint(:stone), grit).with_alpha(smoothstep(reach, reach - 25, abs(@home.x)))
}

// A place on a crumb, measured in its radii.
data Facet { local: Vec2, color: Rgba, crumb: Crumb }

// A crumb is a blunt square, lit from above.
fn Facet.shaded(self, stage: Stage) -> Rgba {
  turned = @local.rotate(direction(@crumb.grain * 90)).abs()
  distance = (max(turned.x, turned.y) * 0.6 + turned.length() * 0.55 - 1) * @crumb.radius
  (@color.rgb() * (1 - @local.y * 0.3)).with_alpha(stage.coverage(distance) * @color.a)
}
