// What every part of the picture needs to know about the frame that's being drawn.
import shading { Rgb, Vec2, saturate, smoothstep, vec2 }
import ../field { Field }
import ../flight { Flight }
import ../land { Land }
import ./paints { Paint, Paints }
import ./pits { Pit }

// `pixel` is the size of one of the screen's pixels, in the world's units.
pub data Stage {
  paints: Paints,
  time: F32,
  pixel: F32,
  wetness: Field,
  burrow: Field,
  land: Land,
  flight: Flight,
  crater: Pit = Pit {},
  cave_in: Pit = Pit {},
}

pub fn Stage.paint(self, paint: Paint) -> Rgb { @paints.of(paint) }

// How far the slack has been taken out of the roots, from 0 to 1. Any steady haul takes it all.
pub fn Stage.tightness(self) -> F32 { smoothstep(0, 0.6, @land.pull) }

// How far the beard has shaken off its earth and fluffed out, from 0 to 1.
pub fn Stage.airiness(self) -> F32 { smoothstep(0.5, 4, @flight.age) }

pub fn Stage.tear_at(self, x: F32) -> F32 { max(@crater.tear_at(x), @cave_in.tear_at(x)) }

// How much of a pixel a shape covers, if the pixel is this far outside its edge.
pub fn Stage.coverage(self, distance: F32) -> F32 { saturate(0.5 - distance / @pixel) }

// Crumbs and hairs are so many and so small that they're quicker to draw as one long list of
// triangles than as instances. This gives a vertex's corner of its square, from (0, 0) to (1, 1).
pub fn corner_of(vertex: Size) -> Vec2 {
  corner = vertex % 3 + vertex / 3 % 2
  vec2(F32(corner / 2), F32(corner % 2))
}
