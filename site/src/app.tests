// The buttons, and what a screen reader gets. Places are in the world's units.
import test_tabs { BrowserTab, css, wait }
import ./looking { color, colors_below, is_earth, is_near, is_white, look, ticked }
import ./tabs {
  bare_ending, bite_at, caption, choose_seed, click, enter, is_unbitten, is_watching, no_preview,
  one_rosette, open_and_watch, open_book, open_hauling, open_panel, point_at, reload_to_panel,
  rosettes_shown, settled_tally, tail_preview, tally, tap, time_to_bite, triumph_on_734,
}
import ./things

with test_tabs

const take_it_back = "Take it back"

test "the first game in README.md goes as it's shown, with a mouse or a finger" {
  set_time_limit(10m)
  is_finger = each(false, true)
  tab = open_and_watch()
  wait(5s)
  tab.click("Try again")
  wait(100ms)
  expect caption(tab)
    == "Grandfather planted a turnip. Press anywhere to water, and the roots will come."
  wait(4s)
  expect tally(tab) == settled_tally

  tab.click("Heave and nibble")
  wait(2s)
  expect caption(tab) == no_preview

  if is_finger { tap(tab, 0, 11) } else { point_at(tab, 0, 11) }
  wait(1s)
  expect caption(tab) == tail_preview

  if is_finger { tap(tab, 0, 11) } else { click(tab) }
  wait(time_to_bite)
  expect caption(tab) == bare_ending

  tab.click(take_it_back)
  wait(100ms)
  expect tally(tab) == settled_tally and is_unbitten(tab)
}

// The buttons

test "the book waters itself until it's asked to stop" {
  set_time_limit(10m)
  tab = open_and_watch()
  wait(2s)
  at_first = tab.texts(css(".tally"))
  wait(10s)
  expect tab.texts(css(".tally")) != at_first
  expect is_watching(tab)
  tab.click("Just watch")
  wait(100ms)
  expect tab.attribute("Just watch", "aria-pressed") == "false"
}

test "the tools are disabled at the ending, and another turnip starts with the can" {
  set_time_limit(10m)
  tab = open_hauling()
  expect tab.is_visible(css("progress"))
  bite_at(tab, 0, 11)
  expect caption(tab) == bare_ending and not tab.is_visible(css("progress"))
  expect tab.is_disabled("Water") and tab.is_disabled("Heave and nibble")

  tab.click("Plant another")
  wait(100ms)
  expect tab.is_enabled("Water") and tab.is_enabled("Heave and nibble")
  expect tab.attribute("Water", "aria-pressed") == "true"
  expect tab.attribute("Just watch", "aria-pressed") == "false"
  expect not tab.is_visible(css("progress"))
}

test "taking back the bite that freed a bare turnip puts everything back as it was" {
  set_time_limit(10m)
  tab = open_and_watch()
  tab.click("Try again")
  tab.click("Heave and nibble")
  wait(4s)
  expect tab.is_disabled(take_it_back) and tally(tab) == settled_tally
  bite_at(tab, 0, 11)
  wait(3s)
  expect caption(tab) == bare_ending and not tab.is_disabled(take_it_back)

  tab.click(take_it_back)
  wait(100ms)
  expect tally(tab) == settled_tally and is_unbitten(tab)
  expect tab.is_disabled(take_it_back)
  expect tab.attribute("Heave and nibble", "aria-pressed") == "true"
  wait(1s)
  look(tab)
  expect is_near(color(tab, 0, 0), :turnip) and is_earth(color(tab, 104, 20))
  expect colors_below(tab, 0, 10).any(is_white)
  expect not is_near(color(tab, 5, 9), :hollow)  // The crater was here.
  expect ticked(tab) == [:grandfather, :grandmother, :brother, :baby]

  bite_at(tab, 0, 11)
  expect caption(tab) == bare_ending
}

test "taking back a prize turnip stands the cottage on its cellar, and stops the storyteller" {
  set_time_limit(10m)
  tab = open_book()
  choose_seed(tab, 734)
  triumph_on_734(tab)
  tab.click("Just watch")
  wait(4s)
  tab.click(take_it_back)
  tab.click("Water")  // The family lets go, so that all is where it rests.
  wait(3s)
  look(tab)
  expect tab.attribute("Just watch", "aria-pressed") == "false"
  expect rosettes_shown(tab) == one_rosette and tab.stored(:local, "rosette/734") == "won"
  expect is_near(color(tab, things.cottage_x(734) + 4, -6), :blue)      // The cottage's door.
  expect is_near(color(tab, things.cottage_x(734) - 4, 21.3), :yellow)  // In the cellar.
}

type Sequel = try_again | plant_another | reseed | rebury | reload

test "a bite can be taken back after new colours or a new word, but not in a fresh tale" {
  set_time_limit(10m)
  tab = open_book()
  tab.click("Bury and paint")
  tab.type("And a parcel of", "cake")
  tab.click(css(".caption"))
  for sequel in Sequel.all {
    tab.click("Heave and nibble")
    wait(100ms)
    bite_at(tab, 0, 11)
    for control in ["Bury and paint", "Bedtime"] { tab.click(control) }
    tab.type("And a parcel of", sequel.name)
    tab.click(css(".caption"))
    wait(100ms)
    expect not tab.is_disabled(take_it_back)

    match sequel {
      :try_again => tab.click("Try again")
      :plant_another => tab.click("Plant another")
      :reseed => choose_seed(tab, 1)
      :rebury => for control in ["Bury and paint", "piano", css(".caption")] { tab.click(control) }
      :reload => {
        tab.reload()
        tab.set_gpu_drawing(false)
      }
    }

    wait(100ms)
    expect tab.is_disabled(take_it_back)
  }
}

// What a screen reader gets

fn thoughts(tab: BrowserTab) -> List<Text> {
  wait(100ms)
  tab.texts(css(".thoughts li"))
}

test "a screen reader gets the hopes, which a reload, Bedtime or trying again won't change" {
  tab = open_panel()
  (glad, sorry) = (
    "would be pleased if the turnip came up now",
    "would be disappointed if the turnip came up now",
  )
  first = thoughts(tab)
  expect first == [
    "Grandfather wants the treasure chest (buried halfway down, under the turnip), and {glad}.",
    "Grandmother dreads the alarm clock (buried shallow, to the left), and {glad}.",
    "Uncle wants the cellar (buried shallow, far to the left), and {sorry}.",
    "Aunt wants any spoon (buried halfway down, far to the left; deep, far to the left; shallow, to the right), and {sorry}.",
    "Sister wants the teapot (buried shallow, far to the left), and {sorry}.",
    "Brother wants the submarine (buried deep, to the left), and {glad}.",
    "Baby dreads the fossil fish (buried deep, far to the left), and {glad}.",
  ]

  tab.click("Bedtime")
  expect thoughts(tab) == first
  reload_to_panel(tab)
  expect thoughts(tab) == first
  tab.press("escape")
  for control in ["Heave and nibble", "Just watch", "Try again"] { tab.click(control) }
  expect thoughts(tab) == first
  expect tab.attribute("Just watch", "aria-pressed") == "false"
  expect tab.attribute("Water", "aria-pressed") == "true"
  tab.click("Plant another")
  expect thoughts(tab) != first
}

test "the baby wants the parcel by its latest word, and a new word doesn't restart the tale" {
  tab = open_panel()
  for kind in things.usual.filter(kind => kind != :cellar) { tab.click(kind.noun) }
  enter(tab, "And a parcel of", "cake")
  expect thoughts(tab).size == 2 and thoughts(tab)[1].starts_with("Baby wants the cake ")
  expect tab.has_text(css(".tally"), "pleasing 0 of 2")

  tab.press("escape")
  for control in ["Heave and nibble", "Bury and paint"] { tab.click(control) }
  enter(tab, "And a parcel of", "pie")
  expect thoughts(tab)[1].starts_with("Baby wants the pie ")
  expect tab.attribute("Heave and nibble", "aria-pressed") == "true"
  reload_to_panel(tab)
  expect thoughts(tab)[1].starts_with("Baby wants the pie ")
}

test "a screen reader gets a pony as it was typed, and the field keeps it" {
  tab = open_panel()
  label = each("a pony", "The Moon", "my sister")
  enter(tab, "And a parcel of", label)
  expect thoughts(tab)[6].starts_with("Baby wants {label} (")
  expect tab.value("And a parcel of") == label
}

test "the tally counts a lone treasure, and with nothing buried there are no hopes to count or hear" {
  set_time_limit(10m)
  tab = open_book()
  has_piano = each(true, false)
  tab.click("Bury and paint")
  for kind in things.usual {
    if kind != :piano or not has_piano { tab.click(kind.noun) }
  }

  tab.press("escape")
  tab.click("Try again")
  wait(10s)
  if has_piano {
    expect tally(tab) == "3,248 root hairs, holding 0 of 1 treasure, pleasing 0 of 1"
    expect thoughts(tab).size == 1
  } else {
    expect tally(tab) == "3,248 root hairs" and thoughts(tab).is_empty()
  }
}
