// What the browser keeps. These tests need no GPU, since the book takes orders without one.
import test_tabs { BrowserTab, css, open_tab, wait }
import ./things { Kind }

with test_tabs

fn open_panel() -> BrowserTab {
  tab = open_tab("/")
  tab.click("Bury and paint")
  tab
}

fn enter(tab: BrowserTab, field: Str, words: Str) {
  tab.type(field, words)
  tab.press("enter")
}

fn choose_all_four(tab: BrowserTab) {
  tab.click("Bedtime")
  tab.click("piano")
  enter(tab, "And a parcel of", "cake")
  enter(tab, "Seed", "42")
}

fn reload(tab: BrowserTab) {
  tab.reload()
  wait(100ms)
  tab.click("Bury and paint")
}

test "a reload keeps the colours, what's buried, the parcel's word and the seed" {
  tab = open_tab("/")
  tab.click("Heave and nibble")
  tab.click("Bury and paint")
  choose_all_four(tab)
  reload(tab)
  expect tab.is_checked("Bedtime") and not tab.is_checked("piano") and tab.is_checked("cellar")
  expect tab.value("And a parcel of") == "cake" and tab.value("Seed") == "42"
  expect tab.attribute("Just watch", "aria-pressed") == "true"
  expect tab.attribute("Water", "aria-pressed") == "true"
}
