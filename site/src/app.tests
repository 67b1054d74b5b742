// These tests run the shaders, and look at the picture. Places are in the world's units.
import shading
import test_tabs { BoundingBox, BrowserTab, becomes_true, css, open_tab, wait }
import ./looking {
  color, colors_below, is_can_tipped, is_cream, is_earth, is_near, is_white, look, ticked,
}
import ./tabs {
  bare_ending, bite_at, canvas, caption, choose_seed, enter, is_unbitten, is_watching, one_rosette,
  open_and_watch, open_book, play, point_at, rosettes_shown, settled_tally, tally, tap,
  triumph_on_734,
}
import ./things { Kind }

with test_tabs

test "without a GPU, the page says what it needs" {
  expect open_tab("/").is_visible("This page needs WebGPU.")
}

test "the roots are still there after the GPU is lost and found" {
  set_time_limit(10m)
  tab = open_book()
  point_at(tab, 55, 15)
  tab.pointer_down()
  wait(2s)
  tab.pointer_up()
  wait(8s)
  tab.lose_gpu()
  wait(14s)
  look(tab)
  expect colors_below(tab, 50, 15).any(is_cream)
}

test "the book waters itself until it's asked to stop" {
  set_time_limit(10m)
  tab = open_and_watch()
  wait(2s)
  at_first = tab.texts(css(".tally"))
  wait(10s)
  expect tab.texts(css(".tally")) != at_first
  expect is_watching(tab)
  tab.click("Just watch")
  wait(100ms)
  expect tab.attribute("Just watch", "aria-pressed") == "false"
}

test "a parcel that's wrapped while the GPU is away is buried" {
  set_time_limit(10m)
  tab = open_book()
  wait(100ms)
  tab.lose_gpu()
  wait(3s)
  tab.click("Bury and paint")
  enter(tab, "And a parcel of", "pie")
  wait(4s)
  expect tab.has_text(css(".tally"), "of 15 treasures")
}

test "every other order is kept while the GPU is away, and the can is put down" {
  set_time_limit(10m)
  tab = open_book()
  point_at(tab, 55, 15)
  tab.pointer_down()
  wait(500ms)
  look(tab)
  expect is_can_tipped(tab, 55, 15)
  tab.lose_gpu()
  wait(3s)
  tab.pointer_up()
  wait(6s)
  look(tab)
  expect not is_can_tipped(tab, 55, 15)

  tab.lose_gpu()
  wait(3s)
  for control in ["Plant another", "Bury and paint", "cellar"] { tab.click(control) }
  tab.press("escape")
  for control in ["Heave and nibble", "Just watch", "Bury and paint"] { tab.click(control) }
  wait(4s)
  expect tab.value("Seed") == "2" and tab.has_text(css(".tally"), "of 13 treasures")
  expect tab.attribute("Heave and nibble", "aria-pressed") == "true"
  expect is_watching(tab)
}

test "after a reload, the picture has the same things in the same places and colors" {
  set_time_limit(10m)
  tab = open_book()
  for control in ["Bury and paint", "Bedtime", "piano"] { tab.click(control) }
  tab.type("And a parcel of", "I")
  enter(tab, "Seed", "42")
  tab.reload()
  look(tab)
  buried = things.bury(Kind.all.filter(kind => kind != :piano), 42)
  parcel = buried.first_where(it => it.kind == :parcel) else panic("not buried")
  margin = parcel.at + shading.direction(parcel.angle) * 3.4
  expect is_near(color(tab, parcel.at.x, parcel.at.y), :ink)
    and color(tab, margin.x, margin.y).b > 200
  expect color(tab, -20, -46).g < 60  // The night sky.
  expect tab.has_text(css(".tally"), "of 14 treasures")
}

test "a rosette that's won by hand outlasts later tales, another tab's choices and a reload" {
  set_time_limit(10m)
  (first, second) = (open_book(), open_book())
  for tab in [first, second] { choose_seed(tab, 734) }
  second.hide()
  triumph_on_734(first)
  expect caption(first).ends_with("got their hope. That wins a rosette!")
  expect rosettes_shown(first) == one_rosette
  play(first, [], (0.0, 11.0))
  expect first.has_text(css(".tally"), "pleasing 2 of 7") and rosettes_shown(first) == one_rosette

  second.show()
  for control in ["Bury and paint", "Bedtime"] { second.click(control) }
  for tab in [first, second] {
    tab.reload()
    tab.set_gpu_drawing(false)
    wait(200ms)
    expect rosettes_shown(tab) == one_rosette
  }

  second.close()
  choose_seed(first, 983)
  play(first, [(-53.0, 16.0), (-25.0, 12.0), (55.0, 49.0)], (-30.0, 14.0))
  expect rosettes_shown(first) == "2 rosettes, and this seed has one"
  expect first.stored_keys(:local) == ["choices", "rosette/734", "rosette/983"]
}

test "with the storage full, a rosette lasts for the visit" {
  set_time_limit(10m)
  tab = open_book()
  tab.set_storage_full(true)
  choose_seed(tab, 734)
  triumph_on_734(tab)
  tab.click("Try again")
  tab.store(:local, "rosette/5", none)
  wait(200ms)
  expect rosettes_shown(tab) == one_rosette and tab.stored(:local, "rosette/734") is none
}

fn is_within(inner: BoundingBox, outer: BoundingBox) -> Bool {
  outer.x <= inner.x
    and inner.x + inner.width <= outer.x + outer.width
    and outer.y <= inner.y
    and inner.y + inner.height <= outer.y + outer.height
}

fn expect_all_readable(tab: BrowserTab) {
  for (width, height, picture_height) in [
    (390, 780, 492),
    (1280, 768, 664),
    (864, 432 + 160, 432),
  ] {
    tab.resize(width, height)
    wait(100ms)
    expect tab.bounding_box(canvas)
      == BoundingBox { x: 0, y: 0, width: F64(width), height: F64(picture_height) }
    (footer, words) = (tab.bounding_box(css("main > footer")), tab.bounding_box(css(".words")))
    (lines, buttons) =
      (tab.bounding_boxes(css(".words p")), tab.bounding_boxes(css(".buttons button")))
    expect is_within(footer, BoundingBox { x: 0, y: 0, width: F64(width), height: F64(height) })
    expect is_within(words, footer)
      and lines.size == 3
      and lines.all(line => is_within(line, words))
    expect buttons.size == 7
      and buttons.all(button => is_within(button, footer) and not button.overlaps(words))
    expect not tab.overflows_horizontally(css(".words, .buttons button"))
  }
}

test "the longest words and every button can be read in full, on a phone and on a desktop" {
  set_time_limit(15m)
  tab = open_and_watch()
  tab.click("Bury and paint")
  enter(tab, "And a parcel of", "W".repeat(16))
  tab.press("escape")
  wait(33s)
  tab.click("Heave and nibble")
  wait(2s)
  tap(tab, 0, 11)
  expect tab.has_text(css(".tally"), "holding 15 of 15") and caption(tab).size > 340
  expect_all_readable(tab)

  for _ in 0..2 { tap(tab, -30, 7) }
  expect becomes_true(4s, () => caption(tab).starts_with("And up came the turnip"))
  expect caption(tab).size > 300
  expect_all_readable(tab)
}

const take_it_back = "Take it back"

test "taking back the bite that freed a bare turnip puts everything back as it was" {
  set_time_limit(10m)
  tab = open_and_watch()
  tab.click("Try again")
  tab.click("Heave and nibble")
  wait(4s)
  expect tab.is_disabled(take_it_back) and tally(tab) == settled_tally
  bite_at(tab, 0, 11)
  wait(3s)
  expect caption(tab) == bare_ending and not tab.is_disabled(take_it_back)

  tab.click(take_it_back)
  wait(100ms)
  expect tally(tab) == settled_tally and is_unbitten(tab)
  expect tab.is_disabled(take_it_back)
  expect tab.attribute("Heave and nibble", "aria-pressed") == "true"
  wait(1s)
  look(tab)
  expect is_near(color(tab, 0, 0), :turnip) and is_earth(color(tab, 104, 20))
  expect colors_below(tab, 0, 10).any(is_white)
  expect not is_near(color(tab, 5, 9), :hollow)  // The crater was here.
  expect ticked(tab) == [:grandfather, :grandmother, :brother, :baby]

  bite_at(tab, 0, 11)
  expect caption(tab) == bare_ending
}

test "taking back a prize turnip stands the cottage on its cellar, and stops the storyteller" {
  set_time_limit(10m)
  tab = open_book()
  choose_seed(tab, 734)
  triumph_on_734(tab)
  tab.click("Just watch")
  wait(4s)
  tab.click(take_it_back)
  tab.click("Water")  // The family lets go, so that all is where it rests.
  wait(3s)
  look(tab)
  expect tab.attribute("Just watch", "aria-pressed") == "false"
  expect rosettes_shown(tab) == one_rosette and tab.stored(:local, "rosette/734") == "won"
  expect is_near(color(tab, things.cottage_x(734) + 4, -6), :blue)      // The cottage's door.
  expect is_near(color(tab, things.cottage_x(734) - 4, 21.3), :yellow)  // In the cellar.
}

type Sequel = try_again | plant_another | reseed | rebury | reload

test "a bite can be taken back after new colours or a new word, but not in a fresh tale" {
  set_time_limit(10m)
  tab = open_book()
  tab.click("Bury and paint")
  tab.type("And a parcel of", "cake")
  tab.click(css(".caption"))
  for sequel in Sequel.all {
    tab.click("Heave and nibble")
    wait(100ms)
    bite_at(tab, 0, 11)
    for control in ["Bury and paint", "Bedtime"] { tab.click(control) }
    tab.type("And a parcel of", sequel.name)
    tab.click(css(".caption"))
    wait(100ms)
    expect not tab.is_disabled(take_it_back)

    match sequel {
      :try_again => tab.click("Try again")
      :plant_another => tab.click("Plant another")
      :reseed => choose_seed(tab, 1)
      :rebury => for control in ["Bury and paint", "piano", css(".caption")] { tab.click(control) }
      :reload => {
        tab.reload()
        tab.set_gpu_drawing(false)
      }
    }

    wait(100ms)
    expect tab.is_disabled(take_it_back)
  }
}
