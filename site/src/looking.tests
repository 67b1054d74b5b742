// Ways for a page test to look at the picture. Places are in the world's units.
import shading
import test_tabs { BrowserTab, TestColor, wait }
import ./art/paints { Paint }
import ./art/perches
import ./camera { Camera }
import ./family { Relative }
import ./tabs { canvas, in_pixels }
import ./things { Kind }

// Drawing is slow without a real GPU, so it's only turned on for a look.
pub fn look(tab: BrowserTab) {
  tab.set_gpu_drawing(true)
  wait(200ms)
  tab.set_gpu_drawing(false)
}

pub fn color(tab: BrowserTab, x: F64, y: F64) -> TestColor {
  (left, top) = in_pixels(x, y)
  tab.color_at(canvas, left, top)
}

// Thirty colors from a line that runs down from a place, for things too fine to aim at.
pub fn colors_below(tab: BrowserTab, x: F64, y: F64) -> List<TestColor> {
  List.filled_by(30, step => color(tab, x, y + F64(step) * 0.25))
}

// Looks at a spot in a thing's own drawing, wherever the first seed buries it.
pub fn color_on(tab: BrowserTab, kind: Kind, x: F32, y: F32) -> TestColor {
  thing = things.bury(things.usual, 1).first_where(it => it.kind == kind) else panic("not buried")
  at = thing.at + shading.vec2(x, y).rotate(shading.direction(thing.angle)) * thing.scale
  color(tab, at.x, at.y)
}

// Looks at a spot in a relative's bubble, which is drawn with a radius of 10.
pub fn color_in_bubble(tab: BrowserTab, relative: Relative, x: F32, y: F32) -> TestColor {
  perch = perches.of(Camera {}, 864)[Int(relative)]
  at = perch.at + shading.vec2(x, y) * (perch.radius / 10)
  color(tab, at.x, at.y)
}

// Once the turnip is aloft, the canvas shows 2.7 pixels to a unit, from (-160, -134).
pub fn color_aloft(tab: BrowserTab, x: F64, y: F64) -> TestColor {
  tab.color_at(canvas, (x + 160) * 2.7, (y + 134) * 2.7)
}

// What hangs in the sky sways, so this looks all round a place.
pub fn colors_near(tab: BrowserTab, x: F64, y: F64) -> List<TestColor> {
  List.filled_by(49, spot => color_aloft(tab, x - 3 + F64(spot % 7), y - 3 + F64(spot / 7)))
}

pub fn is_near(color: TestColor, paint: Paint) -> Bool {
  hex = Int(paint.gouache)
  (color.r - hex / 65536).abs() + (color.g - hex / 256 % 256).abs() + (color.b - hex % 256).abs()
    < 30
}

pub fn is_blue(color: TestColor) -> Bool { color.b > color.r + 40 and color.b > color.g }
pub fn is_green(color: TestColor) -> Bool { color.g > color.r + 15 and color.g > color.b + 15 }
pub fn is_earth(color: TestColor) -> Bool { 150 > color.r > color.g > color.b }
pub fn is_glowing(color: TestColor) -> Bool { color.r > 170 and color.r > color.b + 100 }
pub fn is_cream(color: TestColor) -> Bool { color.r >= color.g >= color.b > 150 }
pub fn is_white(color: TestColor) -> Bool { color.b > 235 and (color.r - color.b).abs() < 8 }

// The red spot on the can swings up above its rose as it pours.
pub fn is_can_tipped(tab: BrowserTab, x: F64, y: F64) -> Bool {
  colors_below(tab, x + 6.5, y - 7).any(it => is_near(it, :red))
}

pub fn ticked(tab: BrowserTab) -> List<Relative> {
  Relative.all.filter(relative => is_near(color_in_bubble(tab, relative, 3, 5), :leaf))
}
