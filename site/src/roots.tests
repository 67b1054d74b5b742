const spoon = 0
const cellar = 1

// Two strands leave the tail. One is 1, 2 and 3, and the other is 4 and 5. Both end at the cellar,
// and the first passes the spoon on its way.
fn forked() -> Roots {
  var roots = Roots()
  expect roots.grow(tail, none) and roots.grow(1, spoon) and roots.grow(2, cellar)
  expect roots.grow(tail, none) and roots.grow(4, cellar)
  roots
}

test "a bite kills what lies beyond it, and nothing else" {
  var roots = forked()
  roots.bite(2)
  expect roots.all.map(root => root.is_living) == [true, true, false, false, true, true]
}

test "a thing is held until its last strand is bitten" {
  var roots = forked()
  expect roots.holds(spoon) and roots.holds(cellar) and not roots.holds(2)
  roots.bite(1)
  expect not roots.holds(spoon) and roots.holds(cellar)
  roots.bite(5)
  expect not roots.holds(cellar)
}

test "nothing grows beyond a bite, but the stump can take hold again" {
  var roots = forked()
  roots.bite(2)
  expect not roots.grow(2, none) and not roots.grow(3, spoon) and not roots.grow(99, none)
  expect roots.all.size == 6 and not roots.holds(spoon)
  expect roots.grow(1, spoon) and roots.holds(spoon)
}
