// The rosettes that the browser keeps. Who wins one is tested in book.tests.
import test_tabs { css, open_blank_tab, wait }
import ./choosing { choose_all_four, shown }
import ./tabs {
  caption, choose_seed, one_rosette, open_book, open_panel, play, reload_to_panel, rosettes_shown,
  triumph_on_734,
}

with test_tabs

test "a rosette that's won by hand outlasts later tales, another tab's choices and a reload" {
  set_time_limit(10m)
  (first, second) = (open_book(), open_book())
  for tab in [first, second] { choose_seed(tab, 734) }
  second.hide()
  triumph_on_734(first)
  expect caption(first).ends_with("got their hope. That wins a rosette!")
  expect rosettes_shown(first) == one_rosette
  play(first, [], (0.0, 11.0))
  expect first.has_text(css(".tally"), "pleasing 2 of 7") and rosettes_shown(first) == one_rosette

  second.show()
  for control in ["Bury and paint", "Bedtime"] { second.click(control) }
  for tab in [first, second] {
    tab.reload()
    tab.set_gpu_drawing(false)
    wait(200ms)
    expect rosettes_shown(tab) == one_rosette
  }

  second.close()
  choose_seed(first, 983)
  play(first, [(-53.0, 16.0), (-25.0, 12.0), (55.0, 49.0)], (-30.0, 14.0))
  expect rosettes_shown(first) == "2 rosettes, and this seed has one"
  expect first.stored_keys(:local) == ["choices", "rosette/734", "rosette/983"]
}

test "with the storage full, a rosette lasts for the visit" {
  set_time_limit(10m)
  tab = open_book()
  tab.set_storage_full(true)
  choose_seed(tab, 734)
  triumph_on_734(tab)
  tab.click("Try again")
  tab.store(:local, "rosette/5", none)
  wait(200ms)
  expect rosettes_shown(tab) == one_rosette and tab.stored(:local, "rosette/734") is none
}

test "another tab's rosette shows at once, and outlasts this tab's choices and a reload" {
  tab = open_panel()
  wait(100ms)
  expect rosettes_shown(tab) == "0 rosettes, none for this seed"
  tab.store(:local, "rosette/42", "won")
  wait(100ms)
  expect rosettes_shown(tab) == "1 rosette, none for this seed"
  choose_all_four(tab)
  wait(100ms)
  expect rosettes_shown(tab) == "1 rosette, and this seed has one"
  tab.store(:local, "rosette/4294967295", "won", is_heard: false)
  tab.click("Blue china")
  reload_to_panel(tab)
  expect rosettes_shown(tab) == "2 rosettes, and this seed has one"
}

test "damaged rosettes count as none, and choices from before there were any still open" {
  tab = open_blank_tab()
  tab.store(
    :local,
    "choices",
    `{"edition":"bedtime","ticked":["cellar"],"parcel_label":"cake","seed":42}`,
  )
  for (key, text) in [
    ("42", "nonsense"), ("7", ""), ("007", "won"), ("-1", "won"), ("4294967296", "won"),
    ("", "won"), ("x", "won"),
  ] {
    tab.store(:local, "rosette/{key}", text)
  }

  tab.visit("/")
  wait(100ms)
  expect rosettes_shown(tab) == "0 rosettes, none for this seed"
  tab.click("Bury and paint")
  expect shown(tab)[..4] == ["Bedtime", "cellar", "cake", "42"]

  // Nor does damage to the choices, or to one rosette, spoil another.
  tab.store(:local, "rosette/1", "won")
  tab.store(:local, "choices", "nonsense")
  reload_to_panel(tab)
  expect rosettes_shown(tab) == "1 rosette, and this seed has one"
}
