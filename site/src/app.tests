// These tests run the shaders, and look at the picture. Places are in the world's units.
import shading
import test_tabs { BoundingBox, BrowserTab, becomes_true, css, open_tab, role, wait }
import ./looking {
  color, color_in_bubble, color_on, colors_below, is_can_tipped, is_cream, is_earth, is_near,
  is_white, look, ticked,
}
import ./tabs {
  bare_ending, bite_at, canvas, caption, choose_seed, click, enter, hairs, is_unbitten, is_watching,
  one_rosette, open_and_watch, open_book, open_hauling, open_settled, play, point_at,
  rosettes_shown, settled_hairs, settled_tally, tally, tap, tap_again, time_to_bite, touch,
  triumph_on_734,
}
import ./things { Kind }

with test_tabs

test "without a GPU, the page says what it needs" {
  expect open_tab("/").is_visible("This page needs WebGPU.")
}

test "the roots are still there after the GPU is lost and found" {
  set_time_limit(10m)
  tab = open_book()
  point_at(tab, 55, 15)
  tab.pointer_down()
  wait(2s)
  tab.pointer_up()
  wait(8s)
  tab.lose_gpu()
  wait(14s)
  look(tab)
  expect colors_below(tab, 50, 15).any(is_cream)
}

test "the book waters itself until it's asked to stop" {
  set_time_limit(10m)
  tab = open_and_watch()
  wait(2s)
  at_first = tab.texts(css(".tally"))
  wait(10s)
  expect tab.texts(css(".tally")) != at_first
  expect is_watching(tab)
  tab.click("Just watch")
  wait(100ms)
  expect tab.attribute("Just watch", "aria-pressed") == "false"
}

test "the reader chooses the colors, what's buried and the seed" {
  set_time_limit(10m)
  tab = open_book()
  wait(100ms)
  tab.click("Bury and paint")
  tab.click("cellar")
  look(tab)
  expect is_earth(color_on(tab, :cellar, -4, 5.8))
    and tab.has_text(css(".tally"), "of 13 treasures")

  enter(tab, "Seed", "2")
  look(tab)
  expect is_near(color(tab, things.cottage_x(2) + 4, -6), :blue)  // The cottage's door.

  tab.click("Folk woodcut")
  look(tab)
  sky = color(tab, -20, -46)
  expect sky.r > sky.b + 80
}

test "whatever the reader writes is buried, on a parcel" {
  set_time_limit(10m)
  tab = open_book()
  tab.click("Bury and paint")
  enter(tab, "And a parcel of", "I")
  look(tab)
  parcel = things.bury(Kind.all, 1).first_where(it => it.kind == :parcel) else panic("not buried")
  margin = parcel.at + shading.direction(parcel.angle) * 3.4
  expect is_near(color(tab, parcel.at.x, parcel.at.y), :ink)
  expect is_near(color(tab, margin.x, margin.y), :paper)
  expect is_near(color_in_bubble(tab, :baby, 0.3, -1), :ink)
  expect tab.has_text(css(".tally"), "of 15 treasures")
}

test "a word is buried if the reader goes straight back to the picture" {
  set_time_limit(10m)
  tab = open_book()
  tab.click("Bury and paint")
  tab.type("And a parcel of", "cake")
  point_at(tab, -100, 20)
  click(tab)
  expect tab.has_text(css(".tally"), "of 15 treasures")
}

type Exit = key(Str) | click(Text)

test "what's typed in a field is kept, however the reader leaves it, but for Escape" {
  set_time_limit(4m)
  tab = open_tab("/")
  (field, before, typed) = each(("And a parcel of", "", "cake"), ("Seed", "1", "42"))
  exit: Exit = each(
    :key("enter"),
    :key("tab"),
    :key("shift+tab"),
    :key("escape"),
    :click(canvas),
    :click(css(".caption")),
    :click("Water"),
    :click(role(:button, "Bury and paint")),
  )
  wait(100ms)
  tab.click("Bury and paint")
  tab.type(field, typed)
  match exit {
    :key(name) => tab.press(name)
    :click(target) => tab.click(target)
  }

  wait(500ms)
  if not tab.is_visible(css(".settings")) { tab.click("Bury and paint") }
  kept = if exit == :key("escape") { before } else { typed }
  expect tab.value(field) == kept

  // The book has it too, and not just the field.
  expect tab.has_text(css(".tally"), "of 15 treasures") == (kept == "cake")
  tab.press("escape")
  tab.click("Plant another")
  wait(100ms)
  tab.click("Bury and paint")
  expect tab.value("Seed") == if kept == "42" { "43" } else { "2" }
}

test "the tale goes on if the panel closes on a seed that's spoiled, blank or the same" {
  tab = open_tab("/")
  tab.click("Heave and nibble")
  tab.click("Bury and paint")
  tab.type("Seed", "42")
  tab.type("Seed", each("42x", "", "1"))
  tab.click(css(".caption"))
  wait(500ms)
  tab.click("Bury and paint")
  expect tab.value("Seed") == "1"
  expect tab.attribute("Heave and nibble", "aria-pressed") == "true"
}

test "a label of any kind of space buries no parcel, and the next word does" {
  tab = open_tab("/")
  tab.click("Bury and paint")
  space = each(" ", "\u{a0}", "\u{3000}", "\u{200b}")
  for (words, treasures) in [(space, 14), ("pie", 15), (space, 14), ("cake", 15)] {
    enter(tab, "And a parcel of", words)
    wait(100ms)
    expect tab.has_text(css(".tally"), "of {treasures} treasures")
  }
}

test "a parcel that's wrapped while the GPU is away is buried" {
  set_time_limit(10m)
  tab = open_book()
  wait(100ms)
  tab.lose_gpu()
  wait(3s)
  tab.click("Bury and paint")
  enter(tab, "And a parcel of", "pie")
  wait(4s)
  expect tab.has_text(css(".tally"), "of 15 treasures")
}

test "every other order is kept while the GPU is away, and the can is put down" {
  set_time_limit(10m)
  tab = open_book()
  point_at(tab, 55, 15)
  tab.pointer_down()
  wait(500ms)
  look(tab)
  expect is_can_tipped(tab, 55, 15)
  tab.lose_gpu()
  wait(3s)
  tab.pointer_up()
  wait(6s)
  look(tab)
  expect not is_can_tipped(tab, 55, 15)

  tab.lose_gpu()
  wait(3s)
  for control in ["Plant another", "Bury and paint", "cellar"] { tab.click(control) }
  tab.press("escape")
  for control in ["Heave and nibble", "Just watch", "Bury and paint"] { tab.click(control) }
  wait(4s)
  expect tab.value("Seed") == "2" and tab.has_text(css(".tally"), "of 13 treasures")
  expect tab.attribute("Heave and nibble", "aria-pressed") == "true"
  expect is_watching(tab)
}

test "a click on the tail that closes the panel doesn't bite, and the next one does" {
  set_time_limit(10m)
  tab = open_hauling()
  tab.click("Bury and paint")
  point_at(tab, 0, 11)
  click(tab)
  wait(time_to_bite)
  expect not tab.is_visible(css(".settings")) and is_unbitten(tab)

  click(tab)
  wait(time_to_bite)
  expect caption(tab) == bare_ending
}

type Scene = watering | hauling | mouse_on_her_way | watching

test "a press on the picture that closes the panel does nothing else, whatever is going on" {
  set_time_limit(10m)
  scene: Scene = each(:watering, :hauling, :mouse_on_her_way, :watching)
  tab = match scene {
    :watering => open_book()
    :hauling | :mouse_on_her_way => open_hauling()
    :watching => open_and_watch()
  }

  if scene == :mouse_on_her_way {
    point_at(tab, 0, 11)
    click(tab)
  }

  held_for = if scene == :watering { 1s } else { 100ms }
  tab.click("Bury and paint")
  expect tab.is_visible(css(".settings"))
  is_finger = each(false, true)
  if is_finger {
    touch(tab, -20, 18)
    tab.finger_move(canvas, 355, 264)
    wait(held_for)
    tab.finger_up()
  } else {
    point_at(tab, -20, 18)
    tab.pointer_down()
    point_at(tab, -19.5, 18)
    wait(held_for)
    tab.pointer_up()
  }

  wait(time_to_bite)
  expect not tab.is_visible(css(".settings")) and not tab.is_visible(tap_again)
  match scene {
    :watering | :hauling => expect tally(tab) == settled_tally
    :mouse_on_her_way => expect caption(tab).starts_with("And up came the turnip")
    :watching => expect is_watching(tab)
  }
}

// The storyteller has just been handed a tale whose turnip is out, and turns the page in 18
// seconds.
fn open_ending() -> BrowserTab {
  tab = open_hauling()
  point_at(tab, 0, 11)
  click(tab)
  wait(time_to_bite)
  tab.click("Just watch")
  tab
}

test "the storyteller waits while a seed is being typed, and then tells that one" {
  set_time_limit(10m)
  tab = open_ending()
  tab.click("Bury and paint")
  tab.type("Seed", "73")
  wait(18s)
  expect tab.value("Seed") == "73" and caption(tab).starts_with("And up came the turnip")

  point_at(tab, -100, 20)
  click(tab)
  expect not tab.is_visible(css(".settings"))
  expect caption(tab).starts_with("Grandfather planted a turnip.")
  expect is_watching(tab)
  tab.click("Bury and paint")
  expect tab.value("Seed") == "73"
}

test "the storyteller tells the same seed again if it's entered at the ending, and only then" {
  set_time_limit(10m)
  tab = open_ending()
  for (typed, key, words) in [
    ("1", "escape", "And up"), ("1x", "enter", "And up"), ("1", "enter", "Grandfather"),
  ] {
    tab.click("Bury and paint")
    tab.type("Seed", "")
    tab.type("Seed", typed)
    tab.press(key)
    tab.click(css(".caption"))
    wait(200ms)
    expect caption(tab).starts_with(words)
  }

  tab.click("Bury and paint")
  expect tab.value("Seed") == "1"
}

test "after a reload, the picture has the same things in the same places and colors" {
  set_time_limit(10m)
  tab = open_book()
  for control in ["Bury and paint", "Bedtime", "piano"] { tab.click(control) }
  tab.type("And a parcel of", "I")
  enter(tab, "Seed", "42")
  tab.reload()
  look(tab)
  buried = things.bury(Kind.all.filter(kind => kind != :piano), 42)
  parcel = buried.first_where(it => it.kind == :parcel) else panic("not buried")
  margin = parcel.at + shading.direction(parcel.angle) * 3.4
  expect is_near(color(tab, parcel.at.x, parcel.at.y), :ink)
    and color(tab, margin.x, margin.y).b > 200
  expect color(tab, -20, -46).g < 60  // The night sky.
  expect tab.has_text(css(".tally"), "of 14 treasures")
}

test "a rosette that's won by hand outlasts later tales, another tab's choices and a reload" {
  set_time_limit(10m)
  (first, second) = (open_book(), open_book())
  for tab in [first, second] { choose_seed(tab, 734) }
  second.hide()
  triumph_on_734(first)
  expect caption(first).ends_with("got their hope. That wins a rosette!")
  expect rosettes_shown(first) == one_rosette
  play(first, [], (0.0, 11.0))
  expect first.has_text(css(".tally"), "pleasing 2 of 7") and rosettes_shown(first) == one_rosette

  second.show()
  for control in ["Bury and paint", "Bedtime"] { second.click(control) }
  for tab in [first, second] {
    tab.reload()
    tab.set_gpu_drawing(false)
    wait(200ms)
    expect rosettes_shown(tab) == one_rosette
  }

  second.close()
  choose_seed(first, 983)
  play(first, [(-53.0, 16.0), (-25.0, 12.0), (55.0, 49.0)], (-30.0, 14.0))
  expect rosettes_shown(first) == "2 rosettes, and this seed has one"
  expect first.stored_keys(:local) == ["choices", "rosette/734", "rosette/983"]
}

test "with the storage full, a rosette lasts for the visit" {
  set_time_limit(10m)
  tab = open_book()
  tab.set_storage_full(true)
  choose_seed(tab, 734)
  triumph_on_734(tab)
  tab.click("Try again")
  tab.store(:local, "rosette/5", none)
  wait(200ms)
  expect rosettes_shown(tab) == one_rosette and tab.stored(:local, "rosette/734") is none
}

fn is_within(inner: BoundingBox, outer: BoundingBox) -> Bool {
  outer.x <= inner.x
    and inner.x + inner.width <= outer.x + outer.width
    and outer.y <= inner.y
    and inner.y + inner.height <= outer.y + outer.height
}

fn expect_all_readable(tab: BrowserTab) {
  for (width, height, picture_height) in [
    (390, 780, 492),
    (1280, 768, 664),
    (864, 432 + 160, 432),
  ] {
    tab.resize(width, height)
    wait(100ms)
    expect tab.bounding_box(canvas)
      == BoundingBox { x: 0, y: 0, width: F64(width), height: F64(picture_height) }
    (footer, words) = (tab.bounding_box(css("main > footer")), tab.bounding_box(css(".words")))
    (lines, buttons) =
      (tab.bounding_boxes(css(".words p")), tab.bounding_boxes(css(".buttons button")))
    expect is_within(footer, BoundingBox { x: 0, y: 0, width: F64(width), height: F64(height) })
    expect is_within(words, footer)
      and lines.size == 3
      and lines.all(line => is_within(line, words))
    expect buttons.size == 7
      and buttons.all(button => is_within(button, footer) and not button.overlaps(words))
    expect not tab.overflows_horizontally(css(".words, .buttons button"))
  }
}

test "the longest words and every button can be read in full, on a phone and on a desktop" {
  set_time_limit(15m)
  tab = open_and_watch()
  tab.click("Bury and paint")
  enter(tab, "And a parcel of", "W".repeat(16))
  tab.press("escape")
  wait(33s)
  tab.click("Heave and nibble")
  wait(2s)
  tap(tab, 0, 11)
  expect tab.has_text(css(".tally"), "holding 15 of 15") and caption(tab).size > 340
  expect_all_readable(tab)

  for _ in 0..2 { tap(tab, -30, 7) }
  expect becomes_true(4s, () => caption(tab).starts_with("And up came the turnip"))
  expect caption(tab).size > 300
  expect_all_readable(tab)
}

const take_it_back = "Take it back"

test "taking back the bite that freed a bare turnip puts everything back as it was" {
  set_time_limit(10m)
  tab = open_and_watch()
  tab.click("Try again")
  tab.click("Heave and nibble")
  wait(4s)
  expect tab.is_disabled(take_it_back) and tally(tab) == settled_tally
  bite_at(tab, 0, 11)
  wait(3s)
  expect caption(tab) == bare_ending and not tab.is_disabled(take_it_back)

  tab.click(take_it_back)
  wait(100ms)
  expect tally(tab) == settled_tally and is_unbitten(tab)
  expect tab.is_disabled(take_it_back)
  expect tab.attribute("Heave and nibble", "aria-pressed") == "true"
  wait(1s)
  look(tab)
  expect is_near(color(tab, 0, 0), :turnip) and is_earth(color(tab, 104, 20))
  expect colors_below(tab, 0, 10).any(is_white)
  expect not is_near(color(tab, 5, 9), :hollow)  // The crater was here.
  expect ticked(tab) == [:grandfather, :grandmother, :brother, :baby]

  bite_at(tab, 0, 11)
  expect caption(tab) == bare_ending
}

test "taking back a prize turnip stands the cottage on its cellar, and stops the storyteller" {
  set_time_limit(10m)
  tab = open_book()
  choose_seed(tab, 734)
  triumph_on_734(tab)
  tab.click("Just watch")
  wait(4s)
  tab.click(take_it_back)
  tab.click("Water")  // The family lets go, so that all is where it rests.
  wait(3s)
  look(tab)
  expect tab.attribute("Just watch", "aria-pressed") == "false"
  expect rosettes_shown(tab) == one_rosette and tab.stored(:local, "rosette/734") == "won"
  expect is_near(color(tab, things.cottage_x(734) + 4, -6), :blue)      // The cottage's door.
  expect is_near(color(tab, things.cottage_x(734) - 4, 21.3), :yellow)  // In the cellar.
}

type Sequel = try_again | plant_another | reseed | rebury | reload

test "a bite can be taken back after new colours or a new word, but not in a fresh tale" {
  set_time_limit(10m)
  tab = open_book()
  tab.click("Bury and paint")
  tab.type("And a parcel of", "cake")
  tab.click(css(".caption"))
  for sequel in Sequel.all {
    tab.click("Heave and nibble")
    wait(100ms)
    bite_at(tab, 0, 11)
    for control in ["Bury and paint", "Bedtime"] { tab.click(control) }
    tab.type("And a parcel of", sequel.name)
    tab.click(css(".caption"))
    wait(100ms)
    expect not tab.is_disabled(take_it_back)

    match sequel {
      :try_again => tab.click("Try again")
      :plant_another => tab.click("Plant another")
      :reseed => choose_seed(tab, 1)
      :rebury => for control in ["Bury and paint", "piano", css(".caption")] { tab.click(control) }
      :reload => {
        tab.reload()
        tab.set_gpu_drawing(false)
      }
    }

    wait(100ms)
    expect tab.is_disabled(take_it_back)
  }
}

test "of two clicks between two frames, the first closes the panel and the second pours" {
  set_time_limit(10m)
  tab = open_settled()
  tab.click("Bury and paint")
  point_at(tab, -66, 18)
  for _ in 0..2 {
    tab.pointer_down()
    tab.pointer_up()
  }

  wait(6s)
  expect hairs(tab) > settled_hairs
}
