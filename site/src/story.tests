import ./playing { bite, land_all, water }
import ./roots

test "a bare turnip pleases just the two who dreaded something" {
  var world = World(things.usual, 1)
  expect tally(world) == "4,080 root hairs, holding 2 of 14 treasures, pleasing 4 of 7"
  bite(edit world, roots.tail)
  expect tally(world) == "0 root hairs, holding 0 of 14 treasures, pleasing 2 of 7"
  expect world.hopes.all(hope => world.pleases(hope) == hope.is_dread)
}

test "the tally counts only those with a hope" {
  var world = World([:cellar, :parcel], 1)
  expect tally(world).ends_with(", pleasing 0 of 2")
  water(edit world, :cellar)
  expect tally(world).ends_with(", pleasing 1 of 2")
  water(edit world, :parcel)
  expect tally(world).ends_with(", pleasing 2 of 2")
}

test "one spoon of the three disappoints whoever dreads spoons" {
  var world = World([:cellar, :parcel, :spoon], 1)
  for kind in [Kind.cellar, :parcel, :spoon] { water(edit world, kind) }
  land_all(edit world)
  expect kinds_landed(world) == [:cellar, :parcel, :spoon]
  expect tally(world).ends_with(", pleasing 2 of 3")
}

test "one spoon of the three pleases whoever wants spoons" {
  var world = World([:spoon], 1)
  water(edit world, :spoon)
  land_all(edit world)
  expect tally(world).ends_with("holding 1 of 3 treasures, pleasing 1 of 1")
}

test "with only stones, nobody has a hope" {
  var world = World([:stone], 1)
  expect tally(world).ends_with(" root hairs")
  bite(edit world, roots.tail)
  expect caption(world) == "And up came the turnip, with nothing at all!"
}
