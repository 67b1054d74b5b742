// What every part of the picture needs to know about the frame that's being drawn.
import shading { Rgb, saturate }
import ./paints { Paint, Paints }

// `pixel` is the size of one of the screen's pixels, in the world's units.
pub data Stage { paints: Paints, time: F32, pixel: F32 }

pub fn Stage.paint(self, paint: Paint) -> Rgb { @paints.of(paint) }

// How much of a pixel a shape covers, if the pixel is this far outside its edge.
pub fn Stage.coverage(self, distance: F32) -> F32 { saturate(0.5 - distance / @pixel) }
