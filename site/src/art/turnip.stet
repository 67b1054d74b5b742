// The turnip itself. The tip of its tail is at the origin.
import shading { Vec2, abs, direction, mix, saturate, sin, vec2 }
import ../plot
import ./shapes { Shape, leaf, line, oval, placed, scratch }

// This is drawn with a radius of 10, about the middle of the bulb.
const bulb: List<Shape> = [
  line(:root, 0, 5, 0, 13.3, 3.6).tapered(0.85),
  oval(:root, 0, 0, 10, 9),
  line(:root, 0, 6.3, 0, 12.6, 2.9).tapered(0.85).flat(),
  oval(:turnip, 0, -1.2, 9.7, 7).flat().faded(0.3),
  oval(:turnip, 0, -2.6, 9.2, 6).flat().faded(0.6),
  oval(:turnip, 0, -4.1, 8, 4.7).flat(),
  line(:paper, -6.6, -3.6, -3.4, -7, 0.45).bowed(-0.6).flat().faded(0.45),
  scratch(-8.6, 3, -4.5, 5.2).bowed(0.3).faded(0.6),
  scratch(3, 6.6, 7, 4.8).bowed(0.3).faded(0.6),
  scratch(5.5, 2.8, 9.4, 0.6).bowed(0.3).faded(0.6),
  scratch(-1.7, 9.3, 0.4, 9.6).bowed(0.15).faded(0.6),
  oval(:turnip, 0, -8.6, 2.8, 0.9).shaded(0.45),
]

// The leaves, from the back of the tuft to the front. 0 is the one in the middle.
const leaf_places: [F32; 7] = [-3, 3, -2, 2, -1, 1, 0]

// Where the leaves sprout.
fn crown(radius: F32) -> Vec2 {
  plot.bulb_center(radius) - plot.tail_tip - vec2(0, radius * 0.86)
}

// The leaves on the right are gathered into `fist`, and more of them as `pull` goes from 0 to 1.
pub fn drawing(radius: F32, time: F32, fist: Vec2?, pull: F32) -> List<Shape> {
  var parts = placed(bulb, plot.bulb_center(radius) - plot.tail_tip, scale: radius / 10)
  for place in leaf_places {
    lean = place * 0.33 + sin(time * 1.3 + place) * 0.04 + pull * 0.5
    stem = crown(radius) + vec2(place * 0.4, 0)
    var tip = stem + direction(lean - 1.57) * (radius + 9 - abs(place))
    gathered = if fist is none { 0 } else { saturate(place - 2 + pull * 2.4) }
    tip = tip.mix((fist else tip) + vec2(1.5, 0.5), gathered)
    width = (radius * 0.17 + 1.5) * (1 - gathered * pull * 0.45)
    parts.push(
      leaf(:leaf, stem, tip, width)
        .bowed(mix(-lean * 2, place - 3.6, gathered))
        .shaded(abs(place) * 0.1)
    )
  }

  parts
}
