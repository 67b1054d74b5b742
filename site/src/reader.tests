// What the browser keeps. These tests need no GPU, since the book takes orders without one.
import test_tabs { BrowserTab, css, open_tab, wait }
import ./art/paints { Edition }
import ./things { Kind }

with test_tabs

fn open_panel() -> BrowserTab {
  tab = open_tab("/")
  tab.click("Bury and paint")
  tab
}

fn enter(tab: BrowserTab, field: Str, words: Str) {
  tab.type(field, words)
  tab.press("enter")
}

fn choose_all_four(tab: BrowserTab) {
  tab.click("Bedtime")
  tab.click("piano")
  enter(tab, "And a parcel of", "cake")
  enter(tab, "Seed", "42")
}

fn reload(tab: BrowserTab) {
  tab.reload()
  wait(100ms)
  tab.click("Bury and paint")
}

test "a reload keeps the colours, what's buried, the parcel's word and the seed" {
  tab = open_tab("/")
  tab.click("Heave and nibble")
  tab.click("Bury and paint")
  choose_all_four(tab)
  reload(tab)
  expect tab.is_checked("Bedtime") and not tab.is_checked("piano") and tab.is_checked("cellar")
  expect tab.value("And a parcel of") == "cake" and tab.value("Seed") == "42"
  expect tab.attribute("Just watch", "aria-pressed") == "true"
  expect tab.attribute("Water", "aria-pressed") == "true"
}

type Deed = paint(Edition) | toggle(Kind) | seed(u32) | plant_another

// With no GPU the roots don't grow, so the tally is a sign of what's buried and where.
fn shown(tab: BrowserTab) -> List<Text> {
  boxes = Edition.all.map(it => "{it.title}") + things.usual.map(kind => "{kind.noun}")
  boxes.filter(box => tab.is_checked(box))
    + [tab.value("And a parcel of"), tab.value("Seed")]
    + tab.texts(css(".tally"))
}

test "whatever is chosen, in any order, the page is the same after a reload" (deeds: [Deed; 4]) {
  set_time_limit(4m)
  tab = open_panel()
  for deed in deeds {
    match deed {
      :paint(edition) => tab.click(edition.title)
      :toggle(:parcel) => {
        enter(
          tab,
          "And a parcel of",
          if tab.value("And a parcel of") == "" { `🎂 "pie"` } else { "" },
        )
      }
      :toggle(kind) => tab.click(kind.noun)
      :seed(seed) => enter(tab, "Seed", "{seed}")
      :plant_another => {
        tab.press("escape")
        tab.click("Plant another")
        tab.click("Bury and paint")
      }
    }

    wait(50ms)
  }

  before = shown(tab)
  reload(tab)
  expect shown(tab) == before
}
