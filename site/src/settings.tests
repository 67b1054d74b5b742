// "Bury and paint": what's chosen in it, and how it closes. Places are in the world's units.
import shading
import test_tabs { BrowserTab, css, open_tab, role, wait }
import ./looking { color, color_in_bubble, color_on, is_earth, is_near, look }
import ./tabs {
  bare_ending, canvas, caption, click, enter, hairs, is_unbitten, is_watching, open_and_watch,
  open_book, open_hauling, open_settled, point_at, settled_hairs, settled_tally, tally, tap_again,
  time_to_bite, touch,
}
import ./things { Kind }

with test_tabs

// The storyteller has just been handed a tale whose turnip is out, and turns the page in 18
// seconds.
fn open_ending() -> BrowserTab {
  tab = open_hauling()
  point_at(tab, 0, 11)
  click(tab)
  wait(time_to_bite)
  tab.click("Just watch")
  tab
}

// Choosing

test "the reader chooses the colors, what's buried and the seed" {
  set_time_limit(10m)
  tab = open_book()
  wait(100ms)
  tab.click("Bury and paint")
  tab.click("cellar")
  look(tab)
  expect is_earth(color_on(tab, :cellar, -4, 5.8))
    and tab.has_text(css(".tally"), "of 13 treasures")

  enter(tab, "Seed", "2")
  look(tab)
  expect is_near(color(tab, things.cottage_x(2) + 4, -6), :blue)  // The cottage's door.

  tab.click("Folk woodcut")
  look(tab)
  sky = color(tab, -20, -46)
  expect sky.r > sky.b + 80
}

test "whatever the reader writes is buried, on a parcel" {
  set_time_limit(10m)
  tab = open_book()
  tab.click("Bury and paint")
  enter(tab, "And a parcel of", "I")
  look(tab)
  parcel = things.bury(Kind.all, 1).first_where(it => it.kind == :parcel) else panic("not buried")
  margin = parcel.at + shading.direction(parcel.angle) * 3.4
  expect is_near(color(tab, parcel.at.x, parcel.at.y), :ink)
  expect is_near(color(tab, margin.x, margin.y), :paper)
  expect is_near(color_in_bubble(tab, :baby, 0.3, -1), :ink)
  expect tab.has_text(css(".tally"), "of 15 treasures")
}

test "a label of any kind of space buries no parcel, and the next word does" {
  tab = open_tab("/")
  tab.click("Bury and paint")
  space = each(" ", "\u{a0}", "\u{3000}", "\u{200b}")
  for (words, treasures) in [(space, 14), ("pie", 15), (space, 14), ("cake", 15)] {
    enter(tab, "And a parcel of", words)
    wait(100ms)
    expect tab.has_text(css(".tally"), "of {treasures} treasures")
  }
}

// Leaving a field

test "a word is buried if the reader goes straight back to the picture" {
  set_time_limit(10m)
  tab = open_book()
  tab.click("Bury and paint")
  tab.type("And a parcel of", "cake")
  point_at(tab, -100, 20)
  click(tab)
  expect tab.has_text(css(".tally"), "of 15 treasures")
}

type Exit = key(Str) | click(Text)

test "what's typed in a field is kept, however the reader leaves it, but for Escape" {
  set_time_limit(4m)
  tab = open_tab("/")
  (field, before, typed) = each(("And a parcel of", "", "cake"), ("Seed", "1", "42"))
  exit: Exit = each(
    :key("enter"),
    :key("tab"),
    :key("shift+tab"),
    :key("escape"),
    :click(canvas),
    :click(css(".caption")),
    :click("Water"),
    :click(role(:button, "Bury and paint")),
  )
  wait(100ms)
  tab.click("Bury and paint")
  tab.type(field, typed)
  match exit {
    :key(name) => tab.press(name)
    :click(target) => tab.click(target)
  }

  wait(500ms)
  if not tab.is_visible(css(".settings")) { tab.click("Bury and paint") }
  kept = if exit == :key("escape") { before } else { typed }
  expect tab.value(field) == kept

  // The book has it too, and not just the field.
  expect tab.has_text(css(".tally"), "of 15 treasures") == (kept == "cake")
  tab.press("escape")
  tab.click("Plant another")
  wait(100ms)
  tab.click("Bury and paint")
  expect tab.value("Seed") == if kept == "42" { "43" } else { "2" }
}

test "the tale goes on if the panel closes on a seed that's spoiled, blank or the same" {
  tab = open_tab("/")
  tab.click("Heave and nibble")
  tab.click("Bury and paint")
  tab.type("Seed", "42")
  tab.type("Seed", each("42x", "", "1"))
  tab.click(css(".caption"))
  wait(500ms)
  tab.click("Bury and paint")
  expect tab.value("Seed") == "1"
  expect tab.attribute("Heave and nibble", "aria-pressed") == "true"
}

// The press that closes the panel

test "a click on the tail that closes the panel doesn't bite, and the next one does" {
  set_time_limit(10m)
  tab = open_hauling()
  tab.click("Bury and paint")
  point_at(tab, 0, 11)
  click(tab)
  wait(time_to_bite)
  expect not tab.is_visible(css(".settings")) and is_unbitten(tab)

  click(tab)
  wait(time_to_bite)
  expect caption(tab) == bare_ending
}

test "of two clicks between two frames, the first closes the panel and the second pours" {
  set_time_limit(10m)
  tab = open_settled()
  tab.click("Bury and paint")
  point_at(tab, -66, 18)
  for _ in 0..2 {
    tab.pointer_down()
    tab.pointer_up()
  }

  wait(6s)
  expect hairs(tab) > settled_hairs
}

type Scene = watering | hauling | mouse_on_her_way | watching

test "a press on the picture that closes the panel does nothing else, whatever is going on" {
  set_time_limit(10m)
  scene: Scene = each(:watering, :hauling, :mouse_on_her_way, :watching)
  tab = match scene {
    :watering => open_book()
    :hauling | :mouse_on_her_way => open_hauling()
    :watching => open_and_watch()
  }

  if scene == :mouse_on_her_way {
    point_at(tab, 0, 11)
    click(tab)
  }

  held_for = if scene == :watering { 1s } else { 100ms }
  tab.click("Bury and paint")
  expect tab.is_visible(css(".settings"))
  is_finger = each(false, true)
  if is_finger {
    touch(tab, -20, 18)
    tab.finger_move(canvas, 355, 264)
    wait(held_for)
    tab.finger_up()
  } else {
    point_at(tab, -20, 18)
    tab.pointer_down()
    point_at(tab, -19.5, 18)
    wait(held_for)
    tab.pointer_up()
  }

  wait(time_to_bite)
  expect not tab.is_visible(css(".settings")) and not tab.is_visible(tap_again)
  match scene {
    :watering | :hauling => expect tally(tab) == settled_tally
    :mouse_on_her_way => expect caption(tab).starts_with("And up came the turnip")
    :watching => expect is_watching(tab)
  }
}

// While the storyteller has the tale

test "the storyteller waits while a seed is being typed, and then tells that one" {
  set_time_limit(10m)
  tab = open_ending()
  tab.click("Bury and paint")
  tab.type("Seed", "73")
  wait(18s)
  expect tab.value("Seed") == "73" and caption(tab).starts_with("And up came the turnip")

  point_at(tab, -100, 20)
  click(tab)
  expect not tab.is_visible(css(".settings"))
  expect caption(tab).starts_with("Grandfather planted a turnip.")
  expect is_watching(tab)
  tab.click("Bury and paint")
  expect tab.value("Seed") == "73"
}

test "the storyteller tells the same seed again if it's entered at the ending, and only then" {
  set_time_limit(10m)
  tab = open_ending()
  for (typed, key, words) in [
    ("1", "escape", "And up"), ("1x", "enter", "And up"), ("1", "enter", "Grandfather"),
  ] {
    tab.click("Bury and paint")
    tab.type("Seed", "")
    tab.type("Seed", typed)
    tab.press(key)
    tab.click(css(".caption"))
    wait(200ms)
    expect caption(tab).starts_with(words)
  }

  tab.click("Bury and paint")
  expect tab.value("Seed") == "1"
}
