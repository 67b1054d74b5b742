// The tail has this many strands, of one root each.
fn tuft(strands: Int) -> Tug {
  var tug = Tug()
  for _ in 0..strands { expect tug.grow(tail, none) }
  tug
}

test "the third bite frees a turnip of 24 roots, and then nothing changes" {
  var tug = tuft(23)
  expect (tug.hold, tug.strength(), tug.shortfall()) == (24, 21, 3)
  for id in [1, 2, 2] { tug.bite(id) }
  expect not tug.is_free()
  tug.bite(3)
  expect tug.is_free()

  tug.bite(4)
  expect not tug.grow(4, none) and tug.hold == 21
}

test "a root that clasps something counts twice" {
  var tug = tuft(2)
  expect tug.grow(1, 0)
  expect tug.loads() == [5, 3, 1, 2]
}

type Move = grow(parent: u8, clasps: Bool) | bite(u8)

test "a root's load is just what a bite there takes away" (moves: List<Move>) {
  // The wide tuft keeps the turnip in through several bites.
  var tug = tuft(60)
  for move in moves {
    newest = tug.roots.all.size - 1
    match move {
      :grow(back, clasps) => _ = tug.grow(newest - Int(back) % 8, if clasps { 0 } else { none })
      :bite(back) => tug.bite(newest - Int(back) % 8)
    }
  }

  for id, load in tug.loads() {
    var bitten = copy tug.roots
    bitten.bite(id)
    expect load == tug.hold - bitten.all.sum(living_grip_of)
  }
}

test "a thing comes up once however many roots hold it, and only if it was buried" {
  var tug = tuft(1)
  for thing in [2, 0, 2, 3] { expect tug.grow(tail, thing) }
  expect tug.grow(1, 1) and tug.harvest(3) == []
  tug.bite(1)
  expect tug.harvest(3) == [0, 2]
}
