// These tests run the shaders, and look at the picture. Places are in the world's units.
import test_tabs { BrowserTab, TestColor, css, open_blank_tab, open_tab, wait }

with test_tabs

fn open_book() -> BrowserTab {
  tab = open_blank_tab()
  tab.add_gpu()
  tab.resize(864, 432)
  tab.set_frame_rate(15)
  tab.visit("/")
  tab.set_gpu_drawing(false)
  tab
}

// Drawing is slow without a real GPU, so it's only turned on for a look.
fn look(tab: BrowserTab) {
  tab.set_gpu_drawing(true)
  wait(200ms)
  tab.set_gpu_drawing(false)
}

// The canvas shows four pixels to a unit, from (-108, -48) at its top left.
fn color(tab: BrowserTab, x: F64, y: F64) -> TestColor {
  tab.color_at(css("canvas"), (x + 108) * 4, (y + 48) * 4)
}

fn is_blue(color: TestColor) -> Bool { color.b > color.r + 40 and color.b > color.g }
fn is_green(color: TestColor) -> Bool { color.g > color.r + 15 and color.g > color.b + 15 }
fn is_earth(color: TestColor) -> Bool { 150 > color.r > color.g > color.b }
fn is_cream(color: TestColor) -> Bool { color.r >= color.g >= color.b > 165 }

test "without a GPU, the page says what it needs" {
  expect open_tab("/").is_visible("This page needs WebGPU.")
}

test "the first picture has a sky, hills, soil and roots" {
  tab = open_book()
  look(tab)
  expect not tab.is_visible("This page needs WebGPU.")
  expect is_blue(color(tab, -20, -46))
  expect is_green(color(tab, 100, 1.5))
  expect is_earth(color(tab, 104, 20))
  expect is_cream(color(tab, 0, 14.5))
}
