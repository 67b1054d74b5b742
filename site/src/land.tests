// The roots fill the soil to the left of the turnip.
fn lopsided() -> Land {
  var grown = Plant([]), land = Land()
  for x in -100..0 by 4 {
    for y in 4..56 by 4 { grown.water(vec2(F32(x), F32(y))) }
  }

  for _ in 0..200 { grown.spurt(0) }
  land.thread(grown)
  land
}

fn settle(edit land: Land, pull: F32) {
  for _ in 0..400 { land.step(pull, 1.0 / 60.0) }
}

test "a pull gathers the land that has roots in it, and it springs back" {
  var land = lopsided()
  settle(edit land, 1)
  expect land.moved(vec2(-70, 20)).x > -64 and land.moved(vec2(70, 20)).x.is_near(70, 0.5)
  expect land.gathering(-80) > 0.9 and land.gathering(80) < 0.35

  settle(edit land, 0)
  expect (land.moved(vec2(-70, 20)) - vec2(-70, 20)).length() < 0.01
}

test "the pointer finds the soil that's drawn under it" {
  var land = lopsided()
  settle(edit land, 1)
  for x in -104..104 {
    for y in 0..57 {
      rest = vec2(F32(x), F32(y))
      expect (land.rest_of(land.moved(rest)) - rest).length() < 0.3
    }
  }
}
