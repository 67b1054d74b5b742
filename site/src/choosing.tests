// The choices that the browser keeps.
import shading
import test_tabs { BrowserTab, css, open_tab, wait }
import ./looking { color, is_near, look }
import ./tabs { choose_seed, enter, is_watching, open_book, open_panel, reload_to_panel }

with test_tabs

pub fn choose_all_four(tab: BrowserTab) {
  tab.click("Bedtime")
  tab.click("piano")
  enter(tab, "And a parcel of", "cake")
  enter(tab, "Seed", "42")
}

// With no GPU the roots don't grow, so the tally is a sign of what's buried and where.
pub fn shown(tab: BrowserTab) -> List<Text> {
  boxes = Edition.all.map(it => "{it.title}") + things.usual.map(kind => "{kind.noun}")
  boxes.filter(box => tab.is_checked(box))
    + [tab.value("And a parcel of"), tab.value("Seed")]
    + tab.texts(css(".tally"))
}

test "a reload keeps the colours, what's buried, the parcel's word and the seed" {
  tab = open_tab("/")
  tab.click("Heave and nibble")
  tab.click("Bury and paint")
  choose_all_four(tab)
  reload_to_panel(tab)
  expect tab.is_checked("Bedtime") and not tab.is_checked("piano") and tab.is_checked("cellar")
  expect tab.value("And a parcel of") == "cake" and tab.value("Seed") == "42"
  expect is_watching(tab)
  expect tab.attribute("Water", "aria-pressed") == "true"
}

test "the seed after the highest is 0, and a reload keeps it" {
  tab = open_tab("/")
  choose_seed(tab, 4_294_967_295)
  tab.click("Plant another")
  wait(100ms)
  tab.click("Bury and paint")
  expect tab.value("Seed") == "0"
  reload_to_panel(tab)
  expect tab.value("Seed") == "0"
}

test "after a reload, the picture has the same things in the same places and colors" {
  set_time_limit(10m)
  tab = open_book()
  for control in ["Bury and paint", "Bedtime", "piano"] { tab.click(control) }
  tab.type("And a parcel of", "I")
  enter(tab, "Seed", "42")
  tab.reload()
  look(tab)
  buried = things.bury(Kind.all.filter(kind => kind != :piano), 42)
  parcel = buried.first_where(it => it.kind == :parcel) else panic("not buried")
  margin = parcel.at + shading.direction(parcel.angle) * 3.4
  expect is_near(color(tab, parcel.at.x, parcel.at.y), :ink)
    and color(tab, margin.x, margin.y).b > 200
  expect color(tab, -20, -46).g < 60  // The night sky.
  expect tab.has_text(css(".tally"), "of 14 treasures")
}

type Deed = paint(Edition) | toggle(Kind) | seed(u32) | plant_another

test "whatever is chosen, in any order, the page is the same after a reload" {
  set_time_limit(4m)
  deeds: List<Deed> = [
    :paint(:china), :toggle(:parcel), :toggle(:stone), :seed(u32.max_value()), :plant_another,
  ]
  (first, second) = (each(0..5), each(0..5))
  tab = open_panel()
  for deed in [deeds[first], deeds[second]] {
    match deed {
      :paint(edition) => tab.click(edition.title)
      :toggle(:parcel) => {
        enter(
          tab,
          "And a parcel of",
          if tab.value("And a parcel of") == "" { `🎂 "pie"` } else { "" },
        )
      }
      :toggle(kind) => tab.click(kind.noun)
      :seed(seed) => enter(tab, "Seed", "{seed}")
      :plant_another => {
        tab.press("escape")
        tab.click("Plant another")
        tab.click("Bury and paint")
      }
    }

    wait(50ms)
  }

  before = shown(tab)
  reload_to_panel(tab)
  expect shown(tab) == before
}

test "if what was kept is damaged, the page opens from its defaults, and keeps the next choice" {
  tab = open_panel()
  wait(100ms)
  at_first = shown(tab)
  choose_all_four(tab)
  text = tab.stored(:local, "choices") else panic("nothing was kept")
  damaged: Text = each(
    "nonsense",
    "",
    "null",
    `{"seed":42}`,
    text.first_bytes(text.size - 1),
    text.replace("42", "-1"),
    text.replace("42", "4294967296"),
    text.replace("bedtime", "neon"),
    text.replace("cellar", "dragon"),
  )
  tab.store(:local, "choices", damaged)
  reload_to_panel(tab)
  expect shown(tab) == at_first and tab.is_checked("Summer gouache") and tab.value("Seed") == "1"

  tab.click("Blue china")
  reload_to_panel(tab)
  expect tab.is_checked("Blue china")
}

test "with the storage full, a choice still takes effect" {
  (roomy, full) = (open_panel(), open_tab("/", browser: "another"))
  full.set_storage_full(true)
  full.click("Bury and paint")
  for tab in [roomy, full] { choose_all_four(tab) }
  wait(100ms)
  expect full.stored(:local, "choices") is none
  expect full.screen() == roomy.screen()
    and shown(full) == shown(roomy)
    and full.is_checked("Bedtime")
}

test "another tab's choices leave this one alone until it's reloaded" {
  (this, other) = (open_panel(), open_panel())
  wait(100ms)
  before = shown(this)
  choose_all_four(other)
  wait(100ms)
  expect shown(this) == before
  this.press("escape")
  reload_to_panel(this)
  expect shown(this) == shown(other) and this.is_checked("Bedtime")
}
