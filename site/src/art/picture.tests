// These tests run the shaders, and look at the picture. Places are in the world's units.
import test_tabs { BrowserTab, TestColor, css, wait }
import ../family { Relative }
import ../looking {
  color, color_aloft, color_in_bubble, color_on, colors_below, colors_near, is_blue, is_cream,
  is_earth, is_glowing, is_green, is_near, is_white, look, ticked,
}
import ../plot
import ../tabs { caption, choose_seed, click, open_book, point_at, triumph_on_734 }
import ../things
import ./paints { Edition }

with test_tabs

// Looks just behind the eyes of a relative who's standing upright.
fn color_of_face(tab: BrowserTab, relative: Relative) -> TestColor {
  color(
    tab,
    relative.x + 0.5 * relative.size,
    plot.ground_at(relative.x) - 14.6 * relative.size - 1,
  )
}

// The soil and the watering

test "the first picture has a sky, turf, crumbly soil and hairy roots" {
  set_time_limit(10m)
  tab = open_book()
  look(tab)
  expect not tab.is_visible("This page needs WebGPU.")
  expect tab.has_text(css(".tally"), " root hairs, holding 2 of 14 treasures")
  expect is_blue(color(tab, -20, -46))
  expect is_green(color(tab, 103, 1.5))
  expect is_earth(color(tab, 104, 20))
  expect is_cream(color(tab, 0, 14.5))

  // Bare roots would lighten only about 20 of these 120 spots, so the rest are hairs.
  among_roots = [-12, -4, 3, 14].flat_map(x => colors_below(tab, F64(x), 22))
  expect among_roots.count(it => it.g > 85) > 55

  // Without its crumbs, the soil would vary by only about 20.
  reds = colors_below(tab, 104, 30).map(it => it.r).sorted()
  expect reds[29] - reds[0] > 35
}

test "the turnip and each buried thing are drawn where they lie" {
  set_time_limit(10m)
  tab = open_book()
  look(tab)
  expect is_near(color(tab, 0, 0), :turnip) and is_green(color(tab, 0.8, -15))
  expect is_near(color_on(tab, :cellar, -4, 5.8), :yellow)
  expect is_near(color_on(tab, :tusk, 2, -0.5), :paper)
  expect is_near(color_on(tab, :submarine, 0.7, -0.1), :water)
  expect is_near(color_on(tab, :bear, 3, -0.5), :wood)
  expect is_near(color_on(tab, :piano, -3.1, 0.5), :paper)
  expect is_near(color_on(tab, :fish, 4, 0.7), :paper)
  expect is_near(color_on(tab, :chest, -1.8, 1), :wood)
  expect is_near(color_on(tab, :teapot, -2, -0.3), :paper)
  expect is_near(color_on(tab, :clock, 0.3, -1.3), :paper)
  expect is_near(color_on(tab, :boot, -1.7, 0.3), :red)
  expect is_near(color_on(tab, :crown, 0, -0.2), :yellow)
  expect is_near(color_on(tab, :spoon, -3.8, -0.1), :metal)
  expect is_near(color_on(tab, :stone, 0.9, -0.5), :stone)
}

test "the can follows the pointer, and its water darkens the soil and draws roots" {
  set_time_limit(10m)
  tab = open_book()
  point_at(tab, 55, 15)
  look(tab)
  dry = colors_below(tab, 50, 15)
  expect is_near(color(tab, 63, 17.3), :red) and dry.all(is_earth)

  tab.pointer_down()
  wait(1.5s)
  look(tab)
  wet = colors_below(tab, 50, 15)
  expect wet.any(is_blue) and wet.count(it => it.r < 55) > dry.count(it => it.r < 55) + 5

  tab.pointer_up()
  wait(8s)
  look(tab)
  expect colors_below(tab, 50, 15).any(is_cream)
}

// The heave and the mouse

test "seven relatives stand in a row, and lean back to heave" {
  set_time_limit(10m)
  tab = open_book()
  look(tab)
  for relative in Relative.all { expect is_near(color_of_face(tab, relative), :skin) }

  wait(13s)
  look(tab)
  for relative in Relative.all { expect not is_near(color_of_face(tab, relative), :skin) }
}

test "a heave lifts the turnip and the ground, and makes the roots glow" {
  set_time_limit(10m)
  tab = open_book()
  look(tab)
  expect not is_near(color(tab, -3, -3), :turnip) and is_green(color(tab, -10, 0.5))
  expect not colors_below(tab, -4, 14).any(is_glowing)
  expect not colors_below(tab, 0, 10).any(is_white)

  wait(13s)
  look(tab)
  expect is_near(color(tab, -3, -3), :turnip) and is_earth(color(tab, -10, 0.5))
  expect colors_below(tab, -4, 14).any(is_glowing)

  // The tail and the submarine's strand would each be enough, but the stone's strand wouldn't.
  expect colors_below(tab, 0, 10).any(is_white) and colors_below(tab, -16, 28).any(is_white)
  expect colors_below(tab, 7, 11).any(is_glowing) and not colors_below(tab, 7, 11).any(is_white)
  expect caption(tab) == "They pulled, and they pulled, and they very nearly managed it."
}

test "a heave bunches the hills and sinks the apple tree" {
  set_time_limit(10m)
  tab = open_book()
  look(tab)
  expect is_near(color(tab, -86, -39.7), :sun)
  expect is_near(color(tab, -55.6, -6.5), :blue)  // The cottage's door.
  expect is_near(color(tab, 76, -3.3), :wood)     // A fence post.
  expect is_near(color(tab, 86.9, -25.3), :leaf)  // The top of the apple tree.

  point_at(tab, 70, 22)
  tab.pointer_down()
  wait(13.5s)
  look(tab)
  expect not is_near(color(tab, 86.9, -25.3), :leaf)
  expect colors_below(tab, 81, -20).any(it => is_near(it, :leaf))
  expect is_green(color(tab, 86, -23))
}

test "the mouse digs a burrow, marks what a bite would lose, and withers it" {
  set_time_limit(10m)
  tab = open_book()
  tab.click("Heave and nibble")
  point_at(tab, 52, 8)
  wait(2s)
  look(tab)
  expect colors_below(tab, 44, 4).any(it => it.b > it.r > 130)  // Her gray back.
  expect color(tab, 20, 7).r < 45 and color(tab, 38, 14).r > 55

  point_at(tab, -11, 18)
  wait(3s)
  look(tab)
  expect colors_below(tab, -17, 18).any(is_blue)
  expect caption(tab) == "This bite would help. It lets go of nothing at all."

  click(tab)
  point_at(tab, 100, 8)
  wait(3s)
  look(tab)
  expect colors_below(tab, -17, 17).all(is_earth)
}

// The bubbles

test "each bubble has a heart or a warning, and a tick for just those whom the tally counts" {
  set_time_limit(10m)
  tab = open_book()
  look(tab)
  for relative in Relative.all {
    is_heart = is_near(color_in_bubble(tab, relative, -5.2, -6.3), :red)
    expect is_heart != (relative is :grandmother | :baby)
  }

  expect is_near(color_in_bubble(tab, :brother, 1.7, -2.5), :yellow)  // The submarine.
  expect is_near(color_on(tab, :cellar, -0.7, -11.4), :red)           // Its heart.
  expect colors_below(tab, -74, 37).any(it => is_near(it, :yellow))   // The fish's warning.
  expect ticked(tab) == [:grandfather, :grandmother, :brother, :baby]
  expect tab.has_text(css(".tally"), "pleasing 4 of 7")

  point_at(tab, -26, 19)  // Grandmother's dreaded clock.
  click(tab)
  wait(4s)
  look(tab)
  expect ticked(tab) == [:grandfather, :brother, :baby]
  expect tab.has_text(css(".tally"), "pleasing 3 of 7")
}

test "a dreaded tusk is pale on dark in its bubble, in every set of colours" {
  set_time_limit(10m)
  tab = open_book()
  choose_seed(tab, 2)
  tab.click("Bury and paint")
  for edition in Edition.all {
    tab.click(edition.title)
    look(tab)
    expect color_in_bubble(tab, :grandmother, 0, 1.1).g > 190
    for y in [-1.5, 3.5] { expect color_in_bubble(tab, :grandmother, 0, F32(y)).g < 60 }
  }
}

// The ending

test "the turnip flies up with its beard and the chest, and leaves the rest behind" {
  set_time_limit(10m)
  tab = open_book()
  tab.click("Heave and nibble")
  wait(1s)
  point_at(tab, -6.5, 23)  // The only strand that leads to the submarine.
  wait(100ms)
  expect caption(tab)
    == "This bite will be enough! It would disappoint Brother. It lets go of the submarine."
  click(tab)
  wait(5s)
  look(tab)
  expect [-9, -2, 5].any(x => colors_near(tab, F64(x), -36).any(is_earth))  // Clods are falling.

  wait(9s)
  look(tab)
  expect caption(tab)
    == "And up came the turnip, with the treasure chest and a stone! Grandfather, Grandmother and Baby got their hope, but Uncle, Aunt, Sister and Brother didn't."
  expect colors_near(tab, 0, -97).any(it => is_near(it, :turnip))
  expect colors_near(tab, 0, -75).any(is_cream)
  expect colors_near(tab, 13, -61).any(it => is_near(it, :wood))

  // No submarine, or dead root.
  expect colors_near(tab, -30, -49).all(it => is_blue(it) and it.b > 160)
  expect colors_near(tab, 28, 10).any(it => is_near(it, :metal))

  // The crater is dark and lumpy, with a broken edge, and the hills show right down to its lip.
  expect colors_near(tab, 0, 5).count(it => is_near(it, :hollow)) > 15
  expect colors_near(tab, 0, 5).any(it => not is_near(it, :hollow))
  expect colors_near(tab, 6, 6).any(it => is_earth(it) and it.r > 95)
  for x in -6..=11 { expect is_green(color_aloft(tab, F64(x), -0.4)) }

  tab.click("Plant another")
  wait(100ms)
  look(tab)
  expect is_near(color(tab, 100, 30), :paper)
  wait(1s)
  look(tab)
  expect is_near(color(tab, 0, 0), :turnip) and is_cream(color(tab, 0, 14.5))
  expect caption(tab).starts_with("Grandfather planted a turnip.")
}

test "a prize turnip wears its rosette, and the cottage has sagged without its cellar" {
  set_time_limit(10m)
  tab = open_book()
  choose_seed(tab, 734)
  triumph_on_734(tab)
  wait(6s)
  look(tab)
  expect colors_near(tab, -10, -98).any(it => is_near(it, :yellow))

  // The door is under the ground, and the hills show where the ridge of the roof was.
  expect colors_near(tab, things.cottage_x(734) + 4, 3).any(it => is_near(it, :blue))
  expect not colors_near(tab, things.cottage_x(734), -17).any(it => it.r > it.g + 60)
}
