expect tautness_of(10, 40) == 0.25 and tautness_of(10, 20) == 0.5 and tautness_of(30, 20) == 1
expect tautness_of(20, 20) == 1 and tautness_of(19, 20) < 1
expect tautness_of(99_999_999, 100_000_000) < 1

// Once the turnip is free, every living root blazes.
expect tautness_of(1, -5) == 1 and tautness_of(0, -5) == 0

test "a pull shortens a strand, and leaves it joined to the turnip" {
  var grown = Plant([])
  grown.water(shading.vec2(90, 40))
  for _ in 0..200 { grown.spurt(0) }
  places = straightened(grown, grown.tug.loads())
  var length: F32 = 0
  for id in 1..places.size { length += (places[id] - places[id - 1]).length() }
  expect places[0] == grown.joints[0].at
  expect 88 < length < grown.joints[places.size - 1].from_tail - 5
}

test "a bite on one side sends a shiver through the turnip, and tightens the other side" {
  var grown = Plant([])
  for x in [-90, 90] { grown.water(shading.vec2(F32(x), 30)) }
  for _ in 0..200 { grown.spurt(0) }
  left = grown.joints.find_where(joint => joint.at.x < -80) else panic("nothing on the left")
  right = grown.joints.find_where(joint => joint.at.x > 80) else panic("nothing on the right")
  var strain = Strain(grown)
  before = strain.tautness[right]

  grown.bite(left)
  strain.update(grown)
  strain.pluck(grown, left, 100)
  expect strain.tautness[left] == 0 and strain.tautness[right] > before * 1.3
  expect strain.shivers_at[left] == 100
  expect 101 < strain.shivers_at[tail] < 101.5 and 102 < strain.shivers_at[right] < 103
}
