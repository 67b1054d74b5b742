import ../playing { land_all, please_all, run }
import ../things

test "the rosette is drawn for pleasing all seven, and not for less" {
  var world = World(things.usual, 1)
  is_triumph = each(false, true)
  if is_triumph { please_all(edit world) }
  expect drawing(world).is_empty()
  land_all(edit world)
  run(edit world, 4)
  expect drawing(world).is_empty() != is_triumph
}
