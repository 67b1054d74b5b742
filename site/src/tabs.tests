// Ways for a page test to open the book, read it and play it. Places are in the world's units.
import test_tabs { BrowserTab, becomes_true, css, open_blank_tab, open_tab, wait }
import ./pointer { Device }

pub const canvas = css("canvas")

// The mouse needs less than this to bite a root near the turnip.
pub const time_to_bite = 2s

// What the first seed's seedling grows to if it's left alone.
pub const settled_hairs = 4416
pub const settled_tally = "4,416 root hairs, holding 2 of 14 treasures, pleasing 4 of 7"

pub const tap_again = "Tap again to bite."

pub const no_preview = "So they called the mouse. Point at a bright strand, and click to nibble it."

pub const tail_preview = "This bite will be enough! It would disappoint Grandfather and Brother. It lets go of the submarine, the treasure chest and a stone."

pub const bare_ending = "And up came the turnip, with nothing at all! Grandmother and Baby got their hope, but Grandfather, Uncle, Aunt, Sister and Brother didn't."

pub const one_rosette = "1 rosette, and this seed has one"

// Opening a tab

// A finger has a touch screen.
pub fn open_for(device: Device, width: Int, height: Int) -> BrowserTab {
  tab = open_blank_tab()
  tab.add_gpu()
  if device == :finger { tab.add_touch_screen() }
  tab.resize(width, height)
  tab.set_frame_rate(15)
  tab.visit("/")
  tab.set_gpu_drawing(false)
  tab
}

// The picture is 864 by 432 pixels, and the storyteller has the tale.
pub fn open_and_watch() -> BrowserTab { open_for(:mouse, 864, 432 + 160) }

// This stops the storyteller, so that only the test does anything.
pub fn open_book() -> BrowserTab {
  tab = open_and_watch()
  tab.click("Water")
  tab
}

pub fn open_hauling() -> BrowserTab {
  tab = open_and_watch()
  tab.click("Heave and nibble")
  wait(1s)
  tab
}

// The first seedling has finished growing, and the reader has the can.
pub fn open_settled() -> BrowserTab {
  tab = open_and_watch()
  tab.click("Try again")
  wait(4s)
  expect tally(tab) == settled_tally
  tab
}

// Reading the page

pub fn caption(tab: BrowserTab) -> Text { tab.texts(css(".caption")).join("") }

pub fn tally(tab: BrowserTab) -> Text { tab.texts(css(".tally")).join("") }

pub fn hairs(tab: BrowserTab) -> Int {
  tally(tab).cut(' ').0.replace(",", "").to_int() else panic("the tally has no count")
}

pub fn rosettes_shown(tab: BrowserTab) -> Text { tab.texts(css(".rosettes")).join("") }

pub fn is_watching(tab: BrowserTab) -> Bool {
  tab.attribute("Just watch", "aria-pressed") == "true"
}

pub fn is_unbitten(tab: BrowserTab) -> Bool {
  tab.is_visible(css("progress")) and tab.attribute(css("progress"), "value") == "0"
}

// Using the panel

// This tab has no GPU, so it's quick. The book takes orders without one, but its time stands still.
pub fn open_panel() -> BrowserTab {
  tab = open_tab("/")
  tab.click("Bury and paint")
  tab
}

pub fn reload_to_panel(tab: BrowserTab) {
  tab.reload()
  wait(100ms)
  tab.click("Bury and paint")
}

pub fn enter(tab: BrowserTab, field: Str, words: Str) {
  tab.type(field, words)
  tab.press("enter")
}

pub fn choose_seed(tab: BrowserTab, seed: Int) {
  tab.click("Bury and paint")
  enter(tab, "Seed", "{seed}")
  tab.press("escape")
}

// Pressing on the picture

// In the window of `open_and_watch`, there are four pixels to a unit, from (-108, -48) at the top
// left.
pub fn in_pixels(x: F64, y: F64) -> (F64, F64) { ((x + 108) * 4, (y + 48) * 4) }

pub fn point_at(tab: BrowserTab, x: F64, y: F64) {
  (left, top) = in_pixels(x, y)
  tab.point_at(canvas, left, top)
}

pub fn click(tab: BrowserTab) {
  tab.pointer_down()
  wait(100ms)
  tab.pointer_up()
  wait(100ms)
}

pub fn touch(tab: BrowserTab, x: F64, y: F64) {
  (left, top) = in_pixels(x, y)
  tab.finger_down(canvas, left, top)
}

pub fn tap(tab: BrowserTab, x: F64, y: F64) {
  touch(tab, x, y)
  tab.finger_up()
  wait(100ms)
}

pub fn bite_at(tab: BrowserTab, x: F64, y: F64) {
  point_at(tab, x, y)
  wait(100ms)
  click(tab)
  wait(time_to_bite)
}

// Starts afresh, dribbles water at each place, and bites once.
pub fn play(tab: BrowserTab, places: [(F64, F64)], bite: (F64, F64)) {
  tab.click("Try again")
  wait(100ms)
  for (x, y) in places {
    point_at(tab, x, y)
    tab.pointer_down()
    wait(200ms)
    tab.pointer_up()
  }

  tab.click("Heave and nibble")
  if not places.is_empty() { wait(6s) }
  point_at(tab, bite.0, bite.1)
  wait(100ms)
  click(tab)
  expect becomes_true(4s, () => caption(tab).starts_with("And up came the turnip"))
}

// On this seed, little is needed to please all seven.
pub fn triumph_on_734(tab: BrowserTab) {
  play(tab, [(21.0, 38.0), (-56.0, 16.0), (27.0, 15.0)], (15.0, 22.0))
}
