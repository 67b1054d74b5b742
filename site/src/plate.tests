// Clicks, taps, keys and pinches on the picture, as the browser reports them. Places are in the
// world's units, but for those that are passed straight to a tab, which are in pixels.
import test_tabs { BrowserTab, becomes_true, css, wait }
import ./looking { color, colors_below, is_blue, is_can_tipped, is_green, is_near, look }
import ./tabs {
  bare_ending, canvas, caption, click, hairs, in_pixels, is_unbitten, is_watching, no_preview,
  open_and_watch, open_book, open_for, open_hauling, open_settled, point_at, settled_hairs,
  settled_tally, tail_preview, tally, tap, tap_again, time_to_bite, touch,
}

with test_tabs

// Aiming and biting

test "a finger's first tap only aims, and a second beside it bites" {
  set_time_limit(10m)
  tab = open_hauling()
  tap(tab, 0, 11)
  wait(time_to_bite)
  expect is_unbitten(tab)
  expect caption(tab) == tail_preview and tab.is_visible(tap_again)
  look(tab)
  expect colors_below(tab, -17, 18).any(is_blue)

  tap(tab, 1.25, 11)
  expect not tab.is_visible(tap_again)
  wait(time_to_bite)
  expect caption(tab) == bare_ending
}

test "Space with no preview only aims, and the next Space bites" {
  set_time_limit(10m)
  tab = open_hauling()
  tab.focus(canvas)
  tab.key_down("space")
  tab.key_repeat("space")
  tab.key_up("space")
  wait(time_to_bite)
  expect is_unbitten(tab) and caption(tab).starts_with("This bite")
  expect not tab.is_visible(tap_again)

  tab.press("space")
  wait(time_to_bite)
  expect not is_unbitten(tab)
}

test "Space bites nothing if the focus leaves the picture before it's let go" {
  set_time_limit(10m)
  tab = open_settled()
  tab.click("Heave and nibble")
  tab.focus(canvas)
  point_at(tab, 0, 11)
  wait(100ms)
  expect caption(tab) == tail_preview

  tab.key_down("space")
  tab.press("tab")
  tab.key_up("space")
  wait(4s)
  expect caption(tab) == no_preview and is_unbitten(tab) and tab.is_disabled("Take it back")
}

test "a second tap that the browser cancels bites nothing, and the next one only aims" {
  set_time_limit(10m)
  tab = open_for(:finger, 864, 432 + 184)  // The buttons are taller on a touch screen.
  tab.click("Try again")
  tab.click("Heave and nibble")
  wait(4s)
  tap(tab, 0, 11)
  expect caption(tab) == tail_preview and tab.is_visible(tap_again)

  touch(tab, 0, 11)
  tab.cancel_touch()
  wait(4s)
  expect is_unbitten(tab) and caption(tab) == no_preview and not tab.is_visible(tap_again)

  tap(tab, 0, 11)
  wait(time_to_bite)
  expect is_unbitten(tab) and caption(tab) == tail_preview and tab.is_visible(tap_again)
}

// Pouring

type QuickPress = click | tap | space | click_that_closes_the_panel

test "a press that falls between two frames pours a little, unless it closes the panel" {
  set_time_limit(10m)
  tab = open_settled()
  press = each(QuickPress.all)
  if press == :click_that_closes_the_panel { tab.click("Bury and paint") }

  // No time passes in these steps. The place is just left of the piano, unless the panel hides
  // that.
  match press {
    :click | :click_that_closes_the_panel => {
      point_at(tab, if press == :click { 66 } else { -66 }, 18)
      tab.pointer_down()
      tab.pointer_up()
    }
    :tap => {
      touch(tab, 66, 18)
      tab.finger_up()
    }
    :space => {
      point_at(tab, 66, 18)
      tab.press_in(canvas, "space")
    }
  }

  wait(12s)
  grown = hairs(tab)
  expect (grown > settled_hairs) == (press != :click_that_closes_the_panel)
  look(tab)
  expect not is_can_tipped(tab, 66, 18) and hairs(tab) == grown
}

test "a tap takes over from the storyteller, and pours if she was watering" {
  set_time_limit(10m)
  is_watering = each(true, false)
  tab = if is_watering { open_settled() } else { open_hauling() }
  tab.click("Just watch")
  wait(100ms)
  expect is_watching(tab)
  tap(tab, 66, 18)
  expect not is_watching(tab)
  wait(6s)
  expect if is_watering {
    hairs(tab) > settled_hairs
  } else {
    hairs(tab) == settled_hairs and is_unbitten(tab)
  }
}

// Zooming

// Puts two fingers down, `gap` apart, and spreads them to three times as far. They stay down.
fn spread_fingers(tab: BrowserTab, x: F64, y: F64, gap: Duration) {
  (left, top) = in_pixels(x, y)
  tab.finger_down(canvas, left, top)
  if gap > 0ms { wait(gap) }
  tab.finger_down(canvas, left + 52, top, finger: 2)
  tab.finger_move(canvas, left - 52, top)
  tab.finger_move(canvas, left + 104, top, finger: 2)
}

// Checks that a pinch has put something other than sky at the top of the picture, and undoes it.
fn expect_zoomed_in(tab: BrowserTab) {
  look(tab)
  expect not is_blue(color(tab, -20, -46))
  tab.focus(canvas)
  for _ in 0..20 { tab.press("-") }
}

test "the keyboard can zoom in on its pointer, and out again, as a wheel can" {
  set_time_limit(10m)
  tab = open_book()
  tab.focus(canvas)
  for _ in 0..15 { tab.press("up") }  // To the turnip.
  for _ in 0..10 { tab.press("+") }
  look(tab)
  expect is_near(color(tab, -12, 1), :turnip)

  for _ in 0..10 { tab.press("-") }
  look(tab)
  expect is_green(color(tab, -10, 0.5))
}

test "a pinch zooms in and bites nothing, and the keyboard can bite" {
  set_time_limit(10m)
  tab = open_book()
  tab.click("Heave and nibble")
  tap(tab, -6.5, 23)  // So the pinch begins on a preview.
  expect tab.is_visible(tap_again)
  tab.finger_down(canvas, 406, 284)
  tab.finger_down(canvas, 458, 284, finger: 2)
  tab.finger_move(canvas, 354, 284)
  tab.finger_move(canvas, 510, 284, finger: 2)
  tab.finger_up(finger: 2)
  tab.finger_move(canvas, 356, 284)
  tab.finger_up()
  wait(3s)
  look(tab)
  expect is_near(color(tab, 0, -47), :turnip)
  expect tab.attribute(css("progress"), "value") == "0" and not tab.is_visible(tap_again)

  tab.focus(canvas)
  for _ in 0..6 { tab.press("left") }
  tab.press("space")
  wait(3s)
  expect tab.has_text(css(".tally"), "holding 1 of 14")
}

test "a pinch by the alarm clock zooms and pours nothing, but one finger that's held there pours" {
  set_time_limit(10m)
  tab = open_settled()
  for gap in [20ms, 120ms] {
    spread_fingers(tab, -26, 15, gap)
    tab.finger_up()
    wait(1s)
    tab.finger_up(finger: 2)
    wait(12s)
    expect tally(tab) == settled_tally
    expect_zoomed_in(tab)
  }

  touch(tab, -26, 15)
  wait(1s)
  tab.finger_up()
  expect becomes_true(12s, () => tally(tab).ends_with("pleasing 3 of 7"))
}

test "a pinch zooms while the storyteller waters or bites, and she finishes the tale" {
  set_time_limit(15m)
  tab = open_and_watch()
  wait(3s)
  for is_biting in [false, true] {
    if is_biting {
      expect becomes_true(60s, () => caption(tab).starts_with("This bite"))
    }

    for gap in [0ms, 120ms] {
      spread_fingers(tab, -6.5, 23, gap)
      for finger in [1, 2] { tab.finger_up(finger: finger) }
      wait(300ms)
      expect is_watching(tab)
      expect_zoomed_in(tab)
    }
  }

  expect becomes_true(60s, () => caption(tab).starts_with("And up came the turnip"))
  expect is_watching(tab) and tally(tab).ends_with("pleasing 7 of 7")
}

type Release = first_finger_first | second_finger_first | interrupted

test "however it's made, a pinch leaves the tale just as it is in a tab that isn't touched" {
  set_time_limit(15m)
  (pinched, untouched) = (open_and_watch(), open_and_watch())
  controls: List<Text> = each(["Try again"], [], ["Heave and nibble", "Just watch"])
  for control in controls {
    for tab in [pinched, untouched] { tab.click(control) }
  }

  for gap in [0ms, 10ms, 80ms, 150ms, 199ms] {
    for release in Release.all {
      // The first finger may already be moving as the second lands.
      pinched.finger_down(canvas, 696, 264)
      if release == :second_finger_first { pinched.finger_move(canvas, 670, 264) }
      wait(gap)
      pinched.finger_down(canvas, 740, 264, finger: 2)
      pinched.finger_move(canvas, 750, 264, finger: 2)
      if release == :interrupted {
        pinched.cancel_touch()
      } else {
        (first, last) = if release == :first_finger_first { (1, 2) } else { (2, 1) }
        pinched.finger_up(finger: first)
        wait(250ms)
        pinched.finger_move(canvas, 700, 280, finger: last)
        pinched.finger_up(finger: last)
      }

      wait(100ms)
      expect pinched.screen() == untouched.screen()
    }
  }

  wait(4s)
  expect pinched.screen() == untouched.screen()
}

test "a finger that's been alone for over 200 ms is a press, though a second one then zooms" {
  set_time_limit(10m)
  tab = open_settled()
  tab.click("Just watch")
  spread_fingers(tab, -26, 15, 201ms)
  for finger in [1, 2] { tab.finger_up(finger: finger) }
  expect becomes_true(12s, () => tally(tab).ends_with("pleasing 3 of 7")) and not is_watching(tab)
  expect_zoomed_in(tab)
}
