// What the browser keeps. These tests need no GPU, since the book takes orders without one.
import test_tabs { BrowserTab, css, open_blank_tab, open_tab, wait }
import ./art/paints { Edition }
import ./tabs { enter, is_watching, rosettes_shown }
import ./things { Kind }

with test_tabs

fn open_panel() -> BrowserTab {
  tab = open_tab("/")
  tab.click("Bury and paint")
  tab
}

fn choose_all_four(tab: BrowserTab) {
  tab.click("Bedtime")
  tab.click("piano")
  enter(tab, "And a parcel of", "cake")
  enter(tab, "Seed", "42")
}

fn reload(tab: BrowserTab) {
  tab.reload()
  wait(100ms)
  tab.click("Bury and paint")
}

test "a reload keeps the colours, what's buried, the parcel's word and the seed" {
  tab = open_tab("/")
  tab.click("Heave and nibble")
  tab.click("Bury and paint")
  choose_all_four(tab)
  reload(tab)
  expect tab.is_checked("Bedtime") and not tab.is_checked("piano") and tab.is_checked("cellar")
  expect tab.value("And a parcel of") == "cake" and tab.value("Seed") == "42"
  expect is_watching(tab)
  expect tab.attribute("Water", "aria-pressed") == "true"
}

test "if what was kept is damaged, the page opens from its defaults, and keeps the next choice" {
  tab = open_panel()
  wait(100ms)
  defaults = shown(tab)
  choose_all_four(tab)
  text = tab.stored(:local, "choices") else panic("nothing was kept")
  damaged: Text = each(
    "nonsense",
    "",
    "null",
    `{"seed":42}`,
    text.first_bytes(text.size - 1),
    text.replace("42", "-1"),
    text.replace("42", "4294967296"),
    text.replace("bedtime", "neon"),
    text.replace("cellar", "dragon"),
  )
  tab.store(:local, "choices", damaged)
  reload(tab)
  expect shown(tab) == defaults and tab.is_checked("Summer gouache") and tab.value("Seed") == "1"

  tab.click("Blue china")
  reload(tab)
  expect tab.is_checked("Blue china")
}

test "with the storage full, a choice still takes effect" {
  (roomy, full) = (open_panel(), open_tab("/", browser: "another"))
  full.set_storage_full(true)
  full.click("Bury and paint")
  for tab in [roomy, full] { choose_all_four(tab) }
  wait(100ms)
  expect full.stored(:local, "choices") is none
  expect full.screen() == roomy.screen()
    and shown(full) == shown(roomy)
    and full.is_checked("Bedtime")
}

test "another tab's choices leave this one alone until it's reloaded" {
  (this, other) = (open_panel(), open_panel())
  wait(100ms)
  before = shown(this)
  choose_all_four(other)
  wait(100ms)
  expect shown(this) == before
  this.press("escape")
  reload(this)
  expect shown(this) == shown(other) and this.is_checked("Bedtime")
}

type Deed = paint(Edition) | toggle(Kind) | seed(u32) | plant_another

// With no GPU the roots don't grow, so the tally is a sign of what's buried and where.
fn shown(tab: BrowserTab) -> List<Text> {
  boxes = Edition.all.map(it => "{it.title}") + things.usual.map(kind => "{kind.noun}")
  boxes.filter(box => tab.is_checked(box))
    + [tab.value("And a parcel of"), tab.value("Seed")]
    + tab.texts(css(".tally"))
}

test "whatever is chosen, in any order, the page is the same after a reload" {
  set_time_limit(4m)
  deeds: List<Deed> = [
    :paint(:china), :toggle(:parcel), :toggle(:stone), :seed(u32.max_value()), :plant_another,
  ]
  (first, second) = (each(0..5), each(0..5))
  tab = open_panel()
  for deed in [deeds[first], deeds[second]] {
    match deed {
      :paint(edition) => tab.click(edition.title)
      :toggle(:parcel) => {
        enter(
          tab,
          "And a parcel of",
          if tab.value("And a parcel of") == "" { `🎂 "pie"` } else { "" },
        )
      }
      :toggle(kind) => tab.click(kind.noun)
      :seed(seed) => enter(tab, "Seed", "{seed}")
      :plant_another => {
        tab.press("escape")
        tab.click("Plant another")
        tab.click("Bury and paint")
      }
    }

    wait(50ms)
  }

  before = shown(tab)
  reload(tab)
  expect shown(tab) == before
}

fn thoughts(tab: BrowserTab) -> List<Text> {
  wait(100ms)
  tab.texts(css(".thoughts li"))
}

test "a screen reader gets the hopes, which a reload, Bedtime or trying again won't change" {
  tab = open_panel()
  (glad, sorry) = (
    "would be pleased if the turnip came up now",
    "would be disappointed if the turnip came up now",
  )
  first = thoughts(tab)
  expect first == [
    "Grandfather wants the treasure chest (buried halfway down, under the turnip), and {glad}.",
    "Grandmother dreads the alarm clock (buried shallow, to the left), and {glad}.",
    "Uncle wants the cellar (buried shallow, far to the left), and {sorry}.",
    "Aunt wants any spoon (buried halfway down, far to the left; deep, far to the left; shallow, to the right), and {sorry}.",
    "Sister wants the teapot (buried shallow, far to the left), and {sorry}.",
    "Brother wants the submarine (buried deep, to the left), and {glad}.",
    "Baby dreads the fossil fish (buried deep, far to the left), and {glad}.",
  ]

  tab.click("Bedtime")
  expect thoughts(tab) == first
  reload(tab)
  expect thoughts(tab) == first
  tab.press("escape")
  for control in ["Heave and nibble", "Just watch", "Try again"] { tab.click(control) }
  expect thoughts(tab) == first
  expect tab.attribute("Just watch", "aria-pressed") == "false"
  expect tab.attribute("Water", "aria-pressed") == "true"
  tab.click("Plant another")
  expect thoughts(tab) != first
}

test "the baby wants the parcel by its latest word, and a new word doesn't restart the tale" {
  tab = open_panel()
  for kind in things.usual.filter(kind => kind != :cellar) { tab.click(kind.noun) }
  enter(tab, "And a parcel of", "cake")
  expect thoughts(tab).size == 2 and thoughts(tab)[1].starts_with("Baby wants the cake ")
  expect tab.has_text(css(".tally"), "pleasing 0 of 2")

  tab.press("escape")
  for control in ["Heave and nibble", "Bury and paint"] { tab.click(control) }
  enter(tab, "And a parcel of", "pie")
  expect thoughts(tab)[1].starts_with("Baby wants the pie ")
  expect tab.attribute("Heave and nibble", "aria-pressed") == "true"
  reload(tab)
  expect thoughts(tab)[1].starts_with("Baby wants the pie ")
}

test "a screen reader gets a pony as it was typed, and the field keeps it" {
  tab = open_panel()
  label = each("a pony", "The Moon", "my sister")
  enter(tab, "And a parcel of", label)
  expect thoughts(tab)[6].starts_with("Baby wants {label} (")
  expect tab.value("And a parcel of") == label
}

test "another tab's rosette shows at once, and outlasts this tab's choices and a reload" {
  tab = open_panel()
  wait(100ms)
  expect rosettes_shown(tab) == "0 rosettes, none for this seed"
  tab.store(:local, "rosette/42", "won")
  wait(100ms)
  expect rosettes_shown(tab) == "1 rosette, none for this seed"
  choose_all_four(tab)
  wait(100ms)
  expect rosettes_shown(tab) == "1 rosette, and this seed has one"
  tab.store(:local, "rosette/4294967295", "won", is_heard: false)
  tab.click("Blue china")
  reload(tab)
  expect rosettes_shown(tab) == "2 rosettes, and this seed has one"
}

test "damaged rosettes count as none, and choices from before there were any still open" {
  tab = open_blank_tab()
  tab.store(
    :local,
    "choices",
    `{"edition":"bedtime","ticked":["cellar"],"parcel_label":"cake","seed":42}`,
  )
  for (key, text) in [
    ("42", "nonsense"), ("7", ""), ("007", "won"), ("-1", "won"), ("4294967296", "won"),
    ("", "won"), ("x", "won"),
  ] {
    tab.store(:local, "rosette/{key}", text)
  }

  tab.visit("/")
  wait(100ms)
  expect rosettes_shown(tab) == "0 rosettes, none for this seed"
  tab.click("Bury and paint")
  expect shown(tab)[..4] == ["Bedtime", "cellar", "cake", "42"]

  // Nor does damage to the choices, or to one rosette, spoil another.
  tab.store(:local, "rosette/1", "won")
  tab.store(:local, "choices", "nonsense")
  reload(tab)
  expect rosettes_shown(tab) == "1 rosette, and this seed has one"
}
