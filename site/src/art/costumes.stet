// What each relative looks like from the hips up. They face left, with their hips at the origin.
import shading { Vec2, vec2 }
import ../family { Relative }
import ./paints { Paint }
import ./shapes { Shape, block, dot, line, oval, placed, ring, scratch }

pub type Mood = calm | straining | overjoyed | sulking | frightened

pub table sleeves(relative: Relative) -> Paint {
  :grandfather or :brother => :red
  :uncle                   => :blue
  :aunt or :baby           => :yellow
  :grandmother or :sister  => :paper
}

pub table legs(relative: Relative) -> Paint {
  :grandfather or :brother         => :blue
  :uncle                           => :wood
  :baby                            => :yellow
  :grandmother or :aunt or :sister => :paper
}

pub fn drawing(relative: Relative, mood: Mood) -> List<Shape> {
  body(relative) + placed(head(relative, mood), nose(relative), scale: head_scale(relative))
}

// Children's heads are large for their bodies.
pub fn head_scale(relative: Relative) -> F32 { 0.62 + 0.42 / relative.size }

// The middle of the face.
pub fn nose(relative: Relative) -> Vec2 { vec2(-0.3, -6.6 - head_scale(relative) * 2) }

// This is drawn about the middle of the face.
pub fn head(relative: Relative, mood: Mood) -> List<Shape> {
  behind_face(relative) + face(mood) + over_face(relative)
}

fn face(mood: Mood) -> List<Shape> {
  features: List<Shape> = match mood {
    :calm => [
      dot(:ink, -1.5, -0.4, 0.27),
      dot(:ink, 0.1, -0.4, 0.27),
      scratch(-1.4, 1.2, -0.1, 1.2).bowed(0.3),
    ]
    :straining => [
      dot(:red, 0, 0, 2.3).faded(0.25),
      scratch(-2, -0.7, -1.2, -0.3),
      scratch(-0.3, -0.3, 0.7, -0.7),
      block(:paper, -0.7, 1.35, 0.75, 0.3),
    ]
    :overjoyed => [
      scratch(-2, -0.4, -1.1, -0.4).bowed(-0.35),
      scratch(-0.3, -0.4, 0.6, -0.4).bowed(-0.35),
      oval(:red, -0.7, 1.35, 0.6, 0.55).shaded(0.6),
    ]
    :sulking => [
      dot(:ink, -1.5, -0.2, 0.24),
      dot(:ink, 0.1, -0.2, 0.24),
      scratch(-2.1, -0.5, -1.2, -1),
      scratch(-0.2, -1, 0.8, -0.5),
      line(:ink, -1.5, 1.7, 0.1, 1.7, 0.14).bowed(-0.55).flat(),
      oval(:water, 0.7, 0.6, 0.32, 0.5),
    ]
    :frightened => [
      dot(:water, 0, 0, 2.3).faded(0.3),
      oval(:paper, -1.5, -0.5, 0.65, 0.8),
      oval(:paper, 0.2, -0.5, 0.65, 0.8),
      dot(:ink, -1.5, -0.6, 0.22),
      dot(:ink, 0.2, -0.6, 0.22),
      oval(:ink, -0.7, 1.5, 0.5, 0.75),
    ]
  }

  [oval(:skin, 0, 0, 2.4, 2.4), dot(:red, 0.9, 0.7, 0.6).faded(0.45)]
    + features
    + [oval(:skin, -0.9, 0.35, 0.45, 0.38)]
}

fn body(relative: Relative) -> List<Shape> {
  match relative {
    :grandfather => tunic(:red, :yellow, 3.1)
    :grandmother =>
      dress(:blue, :paper, 4.3) + [block(:paper, -1.6, 0.9, 1.8, 2.6).tapered(0.4).turned(0.15)]
    :uncle => tunic(:blue, :ink, 2.5) + [dot(:yellow, -1, -5.2, 0.3), dot(:yellow, -1.1, -3.8, 0.3)]
    :aunt => dress(:turnip, :yellow, 3.6)
    :sister => dress(:red, :paper, 3.9)
    :brother => tunic(:paper, :red, 2.8) + [block(:red, 0, -3.6, 2.1, 0.4).flat()]
    :baby => [oval(:yellow, 0, -2.6, 3.4, 4.4)]
  }
}

fn tunic(cloth: Paint, belt: Paint, width: F32) -> List<Shape> {
  [
    block(cloth, 0, -2.7, width, 4.4).tapered(0.35).rounded(1.2),
    block(belt, 0, -1.1, width * 0.88, 0.4),
  ]
}

fn dress(cloth: Paint, trim: Paint, width: F32) -> List<Shape> {
  [oval(trim, 0, -4.2, 2.2, 2.9), block(cloth, 0, 0.7, width, 3.5).tapered(0.55).rounded(0.7)]
    + List.filled_by(5, spot => dot(trim, (F32(spot) - 2) * width * 0.35, 3.1, 0.36))
}

fn behind_face(relative: Relative) -> List<Shape> {
  match relative {
    :grandfather => [oval(:paper, 1.7, 0, 1.3, 1.5)]
    :grandmother => [
      block(:red, 2.9, 1.2, 1.3, 1.5).tapered(1).turned(2),
      oval(:red, 0.5, -0.3, 3, 3.1),
    ]
    :uncle => [oval(:ink, 1.4, -0.4, 1.4, 1.6)]
    :aunt => [
      oval(:wood, 1.5, -3.2, 1.5, 1.4).shaded(0.5),
      oval(:wood, 0.5, -0.5, 2.7, 2.6).shaded(0.5),
    ]
    :sister => [
      line(:yellow, 2, 0, 4, 4.6, 0.75).bowed(-0.8).tapered(0.5),
      oval(:blue, 3.9, 4, 0.9, 0.5),
      oval(:yellow, 0.4, -0.4, 2.7, 2.6),
    ]
    :brother => [oval(:wood, 0.6, -0.5, 2.4, 2.3)]
    :baby => [oval(:paper, 0.5, -0.3, 2.9, 3)]
  }
}

fn over_face(relative: Relative) -> List<Shape> {
  match relative {
    :grandfather => [
      line(:paper, -0.6, 2.5, -2, 5.4, 1.7).tapered(0.85).bowed(-0.4),
      line(:paper, -2.3, 1.3, 0.6, 1.3, 0.35).bowed(-0.4),
      block(:yellow, 0.2, -2.8, 2.1, 1.2).tapered(0.25).rounded(0.7),
      oval(:yellow, 0, -1.8, 3.9, 0.5),
    ]
    :grandmother => [
      line(:metal, -1.8, -1.4, 1.7, -1.2, 0.45).bowed(-0.7),
      ring(:ink, -1.5, -0.4, 0.7, 0.07).flat(),
      ring(:ink, 0.1, -0.4, 0.7, 0.07).flat(),
      dot(:paper, 2.8, -0.9, 0.3),
      dot(:paper, 1.7, -2.4, 0.3),
    ]
    :uncle => [
      line(:ink, -2.5, 0.7, 0.7, 0.7, 0.28).bowed(0.3),
      block(:stone, 0.2, -3.4, 1.7, 1.7).shaded(0.8),
      block(:red, 0.2, -2.3, 1.7, 0.3),
      oval(:stone, 0.1, -1.7, 3, 0.35).shaded(0.8),
    ]
    :aunt => [
      line(:wood, -1.9, -1.5, 1.9, -0.9, 0.55).bowed(-0.6).shaded(0.5),
      oval(:yellow, 2.1, 1.3, 0.35, 0.5),
    ]
    :sister => [line(:yellow, -1.9, -1.5, 1.8, -1, 0.6).bowed(-0.5)]
    :brother => [oval(:leaf, 0.3, -2.1, 2.5, 1.1), line(:leaf, -3.2, -1.4, -1, -1.5, 0.3)]
    :baby => [scratch(-0.9, -2.2, -0.5, -1.3).bowed(0.5)]
  }
}
