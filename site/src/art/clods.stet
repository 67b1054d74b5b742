// The earth that comes up with the beard, and rains back down. A clod has no state: it rides on its
// root until a moment that its number decides, and falls freely from there.
import gpu
import graphics { RenderPass }
import shading { Vec2, random, smoothstep, vec2 }
import ../flight
import ../plot
import ./stage { Stage, corner_of }
import ./strands { Strand }

const per_root = 2
const longest_ride_seconds = 7.0

pub fn draw(edit pass: RenderPass, stage: Stage, roots: gpu.Buffer<Strand>) {
  (view, age) = (pass.camera, stage.flight.age)
  if age <= 0 or age > longest_ride_seconds + 5 { return }

  pass.draw(
    :triangles,
    roots.size * per_root * 6,
    1,
    :alpha,
    (vertex, _) => {
      clod = vertex / 6
      at = try place_of(try roots.items().get(clod / per_root), clod, age)
      local = corner_of(vertex) * 2 - 1
      radius = 0.2 + random(clod + 5).powi(5) * 0.65
      (view.project(at + local * radius), shading.Vec3.of(local, random(clod + 6)))
    },
    (_, spot, _) => stage.paint(:clay)
      .mix(stage.paint(:topsoil), spot.z)
      .with_alpha(smoothstep(1, 0.7, spot.xy().length())),
  )
}

// This is none if the clod is underground, or its root stayed behind.
fn place_of(strand: Strand, clod: Size, age: F32) -> Vec2? {
  if strand.fate is :dead { return none }

  rest = strand.to.slack + vec2(random(clod + 1), random(clod + 2)) * 3 - 1.5
  let_go = min(flight.delay(rest) + 0.3 + random(clod).powi(3) * longest_ride_seconds, age)
  velocity = (flight.lift(rest, let_go + 0.1) - flight.lift(rest, let_go)) * 9
    + vec2(random(clod + 3) * 8 - 4, 0)
  falling = age - let_go
  at = rest + flight.lift(rest, let_go) + velocity * falling + vec2(0, 24 * falling * falling)
  if at.y < plot.ground_at(at.x) { at } else { none }
}
