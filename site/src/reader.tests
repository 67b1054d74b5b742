// What the page does while it has no GPU. Places are in the world's units.
import test_tabs { css, open_tab, wait }
import ./looking { colors_below, is_can_tipped, is_cream, look }
import ./tabs { enter, is_watching, open_book, point_at }

with test_tabs

test "without a GPU, the page says what it needs" {
  expect open_tab("/").is_visible("This page needs WebGPU.")
}

test "the roots are still there after the GPU is lost and found" {
  set_time_limit(10m)
  tab = open_book()
  point_at(tab, 55, 15)
  tab.pointer_down()
  wait(2s)
  tab.pointer_up()
  wait(8s)
  tab.lose_gpu()
  wait(14s)
  look(tab)
  expect colors_below(tab, 50, 15).any(is_cream)
}

test "a parcel that's wrapped while the GPU is away is buried" {
  set_time_limit(10m)
  tab = open_book()
  wait(100ms)
  tab.lose_gpu()
  wait(3s)
  tab.click("Bury and paint")
  enter(tab, "And a parcel of", "pie")
  wait(4s)
  expect tab.has_text(css(".tally"), "of 15 treasures")
}

test "every other order is kept while the GPU is away, and the can is put down" {
  set_time_limit(10m)
  tab = open_book()
  point_at(tab, 55, 15)
  tab.pointer_down()
  wait(500ms)
  look(tab)
  expect is_can_tipped(tab, 55, 15)
  tab.lose_gpu()
  wait(3s)
  tab.pointer_up()
  wait(6s)
  look(tab)
  expect not is_can_tipped(tab, 55, 15)

  tab.lose_gpu()
  wait(3s)
  for control in ["Plant another", "Bury and paint", "cellar"] { tab.click(control) }
  tab.press("escape")
  for control in ["Heave and nibble", "Just watch", "Bury and paint"] { tab.click(control) }
  wait(4s)
  expect tab.value("Seed") == "2" and tab.has_text(css(".tally"), "of 13 treasures")
  expect tab.attribute("Heave and nibble", "aria-pressed") == "true"
  expect is_watching(tab)
}
