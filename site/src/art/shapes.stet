// Everything that has an outline, from a spoon to a grandmother, is a list of these few shapes,
// pasted one over another like cut paper.
import gpu
import graphics { RenderPass }
import math { pi }
import shading {
  Quad, Rgba, Vec2, abs, clamp, direction, mix, noise, saturate, sin, smoothstep, vec2,
}
import ./paints { Paint }
import ./stage { Stage }

pub type Form = oval | ring | block | stroke | leaf

// A shape has its own axes, `across` and `down`, and its `size` is measured along them from its
// center. `taper` narrows a block's top or a stroke's end, and `bow` curves the middle aside.
pub data Shape {
  form: Form,
  paint: Paint,
  center: Vec2,
  size: Vec2,
  across: Vec2 = vec2(1, 0),
  down: Vec2 = vec2(0, 1),
  taper: F32 = 0,
  bow: F32 = 0,
  corner: F32 = 0.15,
  shade: F32 = 0,
  opacity: F32 = 1,
  is_outlined: Bool = true,
}

pub fn oval(paint: Paint, x: F32, y: F32, width: F32, height: F32) -> Shape {
  Shape { form: :oval, paint, center: vec2(x, y), size: vec2(width, height) }
}

pub fn dot(paint: Paint, x: F32, y: F32, radius: F32) -> Shape {
  oval(paint, x, y, radius, radius).flat()
}

pub fn ring(paint: Paint, x: F32, y: F32, radius: F32, thickness: F32) -> Shape {
  Shape { ..oval(paint, x, y, radius, radius), form: :ring, corner: thickness }
}

pub fn block(paint: Paint, x: F32, y: F32, width: F32, height: F32) -> Shape {
  Shape { form: :block, paint, center: vec2(x, y), size: vec2(width, height) }
}

pub fn stroke(paint: Paint, from: Vec2, to: Vec2, radius: F32) -> Shape {
  across = (to - from).normalize() else vec2(1, 0)
  size = vec2(max((to - from).length() / 2, 0.01), radius)
  Shape {
    form: :stroke,
    paint,
    center: from.mix(to, 0.5),
    size,
    across,
    down: across.perpendicular(),
  }
}

pub fn line(paint: Paint, x: F32, y: F32, to_x: F32, to_y: F32, radius: F32) -> Shape {
  stroke(paint, vec2(x, y), vec2(to_x, to_y), radius)
}

// A thin line of ink, for an eyelid or a crack.
pub fn scratch(x: F32, y: F32, to_x: F32, to_y: F32) -> Shape {
  line(:ink, x, y, to_x, to_y, 0.09).flat()
}

pub fn leaf(paint: Paint, from: Vec2, to: Vec2, width: F32) -> Shape {
  Shape { ..stroke(paint, from, to, width), form: :leaf }
}

pub fn Shape.tapered(self, taper: F32) -> Shape { Shape { ..self, taper } }
pub fn Shape.bowed(self, bow: F32) -> Shape { Shape { ..self, bow } }
pub fn Shape.rounded(self, corner: F32) -> Shape { Shape { ..self, corner } }
pub fn Shape.faded(self, opacity: F32) -> Shape { Shape { ..self, opacity } }
pub fn Shape.flat(self) -> Shape { Shape { ..self, is_outlined: false } }

// Mixes the paint with ink, or with the paper's white if `shade` is negative.
pub fn Shape.shaded(self, shade: F32) -> Shape { Shape { ..self, shade } }

pub fn Shape.turned(self, angle: F32) -> Shape {
  Shape { ..self, across: @across.rotate(direction(angle)), down: @down.rotate(direction(angle)) }
}

// Moves a drawing's origin to `at`, and turns it clockwise. A `facing` of -1 mirrors it first.
pub fn placed(
  drawing: [Shape],
  at: Vec2,
  angle: F32 = 0,
  scale: F32 = 1,
  facing: F32 = 1,
) -> List<Shape> {
  (turn, stretch) = (direction(angle), vec2(facing * scale, scale))
  drawing.map(shape => Shape {
    ..shape,
    center: at + (shape.center * stretch).rotate(turn),
    across: (shape.across * stretch).rotate(turn),
    down: (shape.down * stretch).rotate(turn),
  })
}

const outline = 0.1

pub fn draw(edit pass: RenderPass, stage: Stage, drawing: [Shape]) {
  pass.draw_quads(
    gpu.Buffer.of(drawing),
    :alpha,
    shape => shape.quad(stage),
    (pixel, shape) => shape.color_at(stage, pixel.position_2d()),
  )
}

fn Shape.quad(self, stage: Stage) -> Quad {
  ends = if @form is :stroke { @size.y } else { 0 }
  reach = @size + vec2(ends, abs(@bow)) + (outline + stage.pixel * 2) / @across.length()
  Quad { center: @center, across: @across * reach.x, down: @down * reach.y }
}

fn Shape.color_at(self, stage: Stage, at: Vec2) -> Rgba {
  scale = @across.length()
  local = vec2((at - @center).dot(@across), (at - @center).dot(@down)) / (scale * scale)
  distance = @distance(local) * scale
  ink = stage.paint(:ink)
  paint = stage.paint(@paint).mix(if @shade > 0 { ink } else { stage.paint(:paper) }, abs(@shade))
  if not @is_outlined { return paint.with_alpha(stage.coverage(distance) * @opacity) }

  // A dry brush has shaded the underside.
  toward_shadow = vec2(@across.dot(vec2(0.4, 0.9)), @down.dot(vec2(0.4, 0.9))) / scale
  rim = min(min(@size.x, @size.y) * 0.5, 1.8)
  shadow =
    smoothstep(-0.5, 0.5, @distance(local + toward_shadow * rim) / rim + noise(local * 5) - 0.5)
  veins = if @form is :leaf { @veins(local) } else { 0 }
  paint
    .mix(stage.paint(:hill), veins)
    .mix(paint * paint.mix(ink, 0.3), shadow * 0.45)
    .mix(ink, stage.coverage(-distance - outline * 0.6) * 0.93)
    .with_alpha(stage.coverage(distance - outline) * @opacity)
}

fn Shape.distance(self, at: Vec2) -> F32 {
  match @form {
    :oval => {
      level = max((at / @size).length(), 0.001)
      max(level * (level - 1) / max((at / (@size * @size)).length(), 0.00001), -@size.y)
    }
    :ring => abs(at.length() - @size.x + @corner) - @corner
    :block => {
      slope = @taper * @size.x / (2 * @size.y)
      side = (abs(at.x) - @size.x + (@size.y - at.y) * slope) / vec2(1, slope).length()
      beyond = vec2(side, abs(at.y) - @size.y) + @corner
      beyond.max(Vec2.zero()).length() + min(max(beyond.x, beyond.y), 0) - @corner
    }
    :stroke => @from_spine(at) - @size.y * (1 - @taper * @progress(at))
    :leaf => {
      along = @progress(at)
      blade = saturate(sin(along.powi(2) * pi)).pow(0.6) * (0.78 + 0.22 * abs(sin(along * 17)))
      @from_spine(at) - @size.y * mix(0.09, blade, smoothstep(0.12, 0.5, along))
    }
  }
}

// How far along a stroke a place is, from 0 to 1.
fn Shape.progress(self, at: Vec2) -> F32 { saturate(at.x / @size.x * 0.5 + 0.5) }

// The distance from the parabola that runs down the middle of a stroke.
fn Shape.from_spine(self, at: Vec2) -> F32 {
  var x = clamp(at.x, -@size.x, @size.x)
  for _ in 0..2 {
    tangent = vec2(1, -2 * @bow * x / (@size.x * @size.x))
    x = clamp(x + (at - @spine(x)).dot(tangent) / tangent.length_squared(), -@size.x, @size.x)
  }

  (at - @spine(x)).length()
}

fn Shape.spine(self, x: F32) -> Vec2 { vec2(x, @bow * (1 - (x / @size.x).powi(2))) }

fn Shape.veins(self, at: Vec2) -> F32 {
  aside = @from_spine(at)
  max(smoothstep(0.3, 0.12, aside), smoothstep(0.85, 1, sin((at.x - aside * 1.1) * 2.6)) * 0.45)
}
