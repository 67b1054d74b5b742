// Whether the words can be read and the buttons pressed, in windows of all sizes.
import shading { vec2 }
import test_tabs { BoundingBox, BrowserTab, becomes_true, css, wait }
import ./camera { Camera }
import ./dice { Dice }
import ./looking { look }
import ./pointer { Device }
import ./tabs { canvas, caption, enter, open_and_watch, open_for, tap }

with test_tabs

const words = css(".words")
const buttons = css(".buttons button")

fn wrap_the_widest_parcel(tab: BrowserTab) {
  tab.click("Bury and paint")
  enter(tab, "And a parcel of", "W".repeat(16))
  tab.press("escape")
}

fn aim_at_the_tail(tab: BrowserTab, device: Device) {
  box = tab.bounding_box(canvas)
  view = Camera { aspect: F32(box.width / box.height) }.view()
  share = (vec2(0, 11) - view.top_left) / view.size
  (x, y) = (F64(share.x) * box.width, F64(share.y) * box.height)
  match device {
    :mouse => tab.point_at(canvas, x, y)
    :finger => {
      tab.finger_down(canvas, x, y)
      tab.finger_up()
    }
    // The pointer is in the picture's lower half, and goes to its bottom first. Each press is a
    // fiftieth of the height. That's coarse, so the last few are made by eye.
    :keys => {
      tab.focus(canvas)
      for _ in 0..25 { tab.press("down") }
      for _ in 0..((1 - share.y) * 50).to_int_clamped(0, 50) { tab.press("up") }
      for _ in 0..3 {
        if becomes_true(70ms, () => caption(tab).size > 320) { break }
        tab.press("up")
      }
    }
  }

  wait(100ms)
  expect caption(tab).starts_with("This bite will be enough!")
}

// By now the storyteller has watered everything, and the tail's bite would let go of it all.
fn call_up_the_long_preview(tab: BrowserTab, device: Device) {
  wait(33s)
  tab.click("Heave and nibble")
  wait(2s)
  aim_at_the_tail(tab, device)
  expect caption(tab).size > 320
}

// A finger's or a key's preview stays, but the picture may move out from under a mouse.
fn resize_the_long_preview(tab: BrowserTab, device: Device, width: Int, height: Int) {
  tab.resize(width, height)
  if device == :mouse {
    wait(70ms)
    aim_at_the_tail(tab, device)
  }

  expect caption(tab).size > 320
}

fn is_within(inner: BoundingBox, outer: BoundingBox) -> Bool {
  outer.x <= inner.x
    and inner.x + inner.width <= outer.x + outer.width
    and outer.y <= inner.y
    and inner.y + inner.height <= outer.y + outer.height
}

// The browser scrolls by whole pixels, so it can stop half of one short.
fn is_in_view(tab: BrowserTab, selector: Str) -> Bool {
  frame = tab.bounding_box(words)
  tab.bounding_boxes(css(selector))
    .all(box => is_within(box, BoundingBox { ..frame, height: frame.height + 0.5 }))
}

// The picture, the words, the prompt and all seven buttons are in the window, and nothing covers
// a button or the words. Those two are in the footer.
fn expect_room_for_all(tab: BrowserTab, width: Int, height: Int) {
  (controls, text, plate) =
    (tab.bounding_boxes(buttons), tab.bounding_box(words), tab.bounding_box(canvas))
  parts = controls + [text, plate]
  window = BoundingBox { x: 0, y: 0, width: F64(width), height: F64(height) }
  expect controls.size == 7 and parts.all(part => is_within(part, window))
  footer = tab.bounding_box(css("main > footer"))
  expect is_within(footer, window) and (controls + [text]).all(part => is_within(part, footer))
  for place, part in parts { expect not parts[..place].any(other => other.overlaps(part)) }
  expect text.width >= 290 and text.height >= 52 and plate.height >= 90
  expect not tab.overflows_horizontally(css(".words, .buttons button"))
  if tab.is_visible(css(".prompt")) { expect is_within(tab.bounding_box(css(".prompt")), plate) }
}

fn expect_all_in_view(tab: BrowserTab, width: Int, height: Int) {
  expect_room_for_all(tab, width, height)
  (lines, frame) = (tab.bounding_boxes(css(".words p")), tab.bounding_box(words))
  expect lines.size == 3 and lines.all(line => is_within(line, frame))
  expect is_in_view(tab, ".caption, .tally, progress, .rosettes")
}

// The last is the window that most page tests use.
fn expect_picture_sizes(tab: BrowserTab) {
  for (width, height, picture_height) in [(390, 780, 492), (1280, 768, 664), (864, 592, 432)] {
    tab.resize(width, height)
    wait(100ms)
    expect tab.bounding_box(canvas)
      == BoundingBox { x: 0, y: 0, width: F64(width), height: F64(picture_height) }
    expect_all_in_view(tab, width, height)
  }
}

test "the picture has its own size on a phone and a desktop, above the very longest words" {
  set_time_limit(15m)
  tab = open_and_watch()
  wrap_the_widest_parcel(tab)
  call_up_the_long_preview(tab, :finger)
  expect tab.has_text(css(".tally"), "holding 15 of 15") and caption(tab).size > 340
  expect_picture_sizes(tab)

  for _ in 0..2 { tap(tab, -30, 7) }
  expect becomes_true(4s, () => caption(tab).starts_with("And up came the turnip"))
  expect caption(tab).size > 300
  expect_picture_sizes(tab)
}

test "on a phone, a tablet and a desktop, the longest preview and ending are all in view" {
  set_time_limit(15m)
  device: Device = each(:finger, :mouse)
  tab = open_for(device, 768, 1024)
  wrap_the_widest_parcel(tab)
  call_up_the_long_preview(tab, device)
  sizes = [(390, 780), (768, 1024), (1280, 768)]
  for (width, height) in sizes {
    resize_the_long_preview(tab, device, width, height)
    expect tab.is_visible(css("progress"))
    expect_all_in_view(tab, width, height)
  }

  tab.click("Just watch")
  expect becomes_true(60s, () => caption(tab).starts_with("And up came the turnip"))
  expect caption(tab).size > 250
  for (width, height) in sizes {
    tab.resize(width, height)
    expect_all_in_view(tab, width, height)
  }
}

test "a small phone shows the tally, and all of a short preview, under a picture that stays put" {
  set_time_limit(10m)
  tab = open_for(:finger, 375, 553)
  wait(100ms)
  expect is_in_view(tab, ".tally")
  at_first = tab.bounding_box(canvas)

  tab.click("Try again")
  wait(4s)
  tab.click("Heave and nibble")
  wait(1s)
  aim_at_the_tail(tab, :finger)
  expect caption(tab).contains("It would disappoint Grandfather and Brother.")
  expect is_in_view(tab, ".caption") and tab.bounding_box(canvas) == at_first
}

test "in the smallest windows, the words can be scrolled to and each button can be pressed" {
  set_time_limit(15m)
  device: Device = each(:finger, :mouse)
  tab = open_for(device, 390, 499)
  for (width, height) in [(390, 499), (320, 454), (427, 256), (320, 256)] {
    tab.resize(width, height)
    for button in ["Try again", "Just watch", "Water", "Heave and nibble"] { tab.click(button) }
    wait(1s)
    expect is_in_view(tab, ".caption")
    tab.scroll_by(words, 0, 1000)
    wait(100ms)
    expect is_in_view(tab, ".rosettes")
    tab.scroll_by(words, 0, -1000)

    aim_at_the_tail(tab, device)
    expect tab.is_visible("Tap again to bite.") == (device == :finger)
    expect_room_for_all(tab, width, height)
    if device == :finger {
      aim_at_the_tail(tab, device)
    } else {
      tab.pointer_down()
      tab.pointer_up()
    }

    wait(2s)
    for button in ["Take it back", "Plant another", "Bury and paint"] { tab.click(button) }
    enter(tab, "Seed", "1")
    tab.press("escape")
  }
}

// The smallest windows, those on each side of a change in the layout, and others at random.
fn many_sizes() -> List<(Int, Int)> {
  var sizes = List<(Int, Int)>(), dice = Dice(1)
  for width in [320, 360, 599, 600, 640, 760, 761, 860, 861, 1100, 1101] {
    for height in [256, 320, 499, 500, 550, 700] { sizes.push((width, height)) }
  }

  for _ in 0..40 {
    (across, down) = (dice.between(0, 1), dice.between(0, 1))
    sizes.push(
      (
        320 + (across * across * 1100).to_int_clamped(0, 1100),
        256 + (down * down * 800).to_int_clamped(0, 800),
      )
    )
  }

  sizes
}

test "at any size there's room for the words and every button, and the picture never jumps" {
  set_time_limit(15m)
  device: Device = each(:finger, :mouse)
  tab = open_for(device, 768, 1024)
  wrap_the_widest_parcel(tab)
  call_up_the_long_preview(tab, device)
  var pictures = List<BoundingBox>()
  for (width, height) in many_sizes() {
    resize_the_long_preview(tab, device, width, height)
    expect_room_for_all(tab, width, height)
    pictures.push(tab.bounding_box(canvas))
    if (width >= 360 and height >= 550) or (width >= 640 and height >= 320) {
      expect is_in_view(tab, ".caption")
    }

    // The first two are in a frame of their own, which is as tall as the others.
    heights = tab.bounding_boxes(buttons).map(button => button.height)
    if device == :finger { expect heights == [38, 38, 44, 44, 44, 44, 44] }
  }

  tab.click("Try again")
  wait(100ms)
  for place, (width, height) in many_sizes() {
    tab.resize(width, height)
    expect tab.bounding_box(canvas) == pictures[place]
  }
}

test "the words get the height that's meant for each kind of window" {
  set_time_limit(10m)
  device: Device = each(:finger, :mouse)
  tab = open_for(device, 768, 1024)
  for (width, height, with_mouse, with_finger) in [
    (1101, 256, 101, 101), (1101, 699, 101, 101), (1101, 700, 101, 137),  // Beside the buttons.
    (1100, 700, 105, 141), (761, 500, 105, 105), (760, 499, 105, 105),    // Over them.
    (640, 320, 88, 88), (320, 256, 56, 56),                               // Short.
    (760, 500, 140, 140), (390, 700, 175, 211), (390, 1000, 195, 231),    // Narrow.
  ] {
    tab.resize(width, height)
    expect tab.bounding_box(words).height
      == F64(if device == :mouse { with_mouse } else { with_finger })
  }
}

const read_on = "Scroll or Page Down to read on."

fn has_reached_the_end(tab: BrowserTab) -> Bool {
  (text, frame) = (tab.bounding_box(css(".caption")), tab.bounding_box(words))
  frame.y < text.y + text.height <= frame.y + frame.height + 0.5
}

fn expect_nothing_bitten(tab: BrowserTab) {
  wait(3s)
  expect tab.attribute(css("progress"), "value") == "0" and tab.is_disabled("Take it back")
}

test "with a mouse, the long preview can be read to its last stone in a small window" {
  set_time_limit(15m)
  tab = open_for(:mouse, 640, 384)
  call_up_the_long_preview(tab, :mouse)
  preview = caption(tab)
  expect is_in_view(tab, ".caption") and not tab.is_visible(read_on)

  resize_the_long_preview(tab, :mouse, 320, 256)
  expect not has_reached_the_end(tab) and tab.is_visible(read_on)
  for _ in 0..3 { tab.scroll_by(canvas, 0, 100) }
  expect caption(tab) == preview and has_reached_the_end(tab)
  expect preview.ends_with(" stones.")
  expect_nothing_bitten(tab)
}

// One turn of the wheel, one press of a key or one short swipe. `way` is 1 for down, or -1 for up.
fn scroll(tab: BrowserTab, device: Device, way: F64) {
  match device {
    :mouse => tab.scroll_by(canvas, 0, 120 * way)
    :keys => tab.press(if way > 0 { "pagedown" } else { "pageup" })
    :finger => {
      tab.finger_down(words, 100, 28)
      tab.finger_move(words, 100, 28 - 45 * way)
      tab.finger_up()
    }
  }

  wait(70ms)
}

fn pixels_scrolled(tab: BrowserTab) -> F64 {
  tab.bounding_box(words).y - tab.bounding_box(css(".caption")).y
}

test "with any device, every line of a preview can be read without biting, from its start" {
  set_time_limit(15m)
  device = each(Device.all)
  tab = open_for(device, 667, 325)
  wrap_the_widest_parcel(tab)
  call_up_the_long_preview(tab, device)
  expect is_in_view(tab, ".caption")
  for (width, height) in [(320, 256), (427, 256), (640, 256), (320, 454), (390, 499), (320, 500)] {
    resize_the_long_preview(tab, device, width, height)
    (preview, frame) = (caption(tab), tab.bounding_box(words))
    expect pixels_scrolled(tab) == 0 and not has_reached_the_end(tab)

    // No step skips a line, which is 18 pixels tall.
    while not has_reached_the_end(tab) {
      before = pixels_scrolled(tab)
      scroll(tab, device, 1)
      expect 0 < pixels_scrolled(tab) - before <= frame.height - 18
    }

    furthest = pixels_scrolled(tab)
    scroll(tab, device, -1)
    expect pixels_scrolled(tab) < furthest and caption(tab) == preview
    scroll(tab, device, 1)
    expect_nothing_bitten(tab)

    // This clears the preview, and the next one isn't left scrolled.
    tab.click("Heave and nibble")
    wait(100ms)
    aim_at_the_tail(tab, device)
  }
}

test "Page Down scrolls the words from the picture, but not while the panel is open" {
  set_time_limit(10m)
  tab = open_for(:mouse, 320, 256)
  for button in ["Try again", "Bury and paint"] { tab.click(button) }
  wait(100ms)
  scroll(tab, :keys, 1)
  expect pixels_scrolled(tab) == 0

  tab.press("escape")
  tab.focus(canvas)
  scroll(tab, :keys, 1)
  expect pixels_scrolled(tab) > 0
}

// Looks at the middle of the picture's top edge.
fn is_sky_overhead(tab: BrowserTab) -> Bool {
  look(tab)
  color = tab.color_at(canvas, tab.bounding_box(canvas).width / 2, 1)
  color.b > color.r + 40
}

test "the wheel zooms once a long preview is back at its start" {
  set_time_limit(10m)
  tab = open_for(:mouse, 320, 256)
  call_up_the_long_preview(tab, :mouse)
  for way in [1.0, 1.0, -1.0, -1.0] { scroll(tab, :mouse, way) }
  expect pixels_scrolled(tab) == 0 and is_sky_overhead(tab)

  for _ in 0..10 { scroll(tab, :mouse, -1) }
  expect caption(tab).size > 320 and not is_sky_overhead(tab)
}
