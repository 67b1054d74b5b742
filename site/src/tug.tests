// The tail has this many strands, of one root each.
fn tuft(strands: Int) -> Tug {
  var tug = Tug()
  for _ in 0..strands { expect tug.grow(tail, none) }
  tug
}

test "the third bite frees a turnip of 24 roots, and then nothing changes" {
  var tug = tuft(23)
  expect (tug.hold, tug.strength(), tug.shortfall()) == (24, 21, 3)
  for id in [1, 2, 2] { tug.bite(id) }
  expect not tug.is_free()
  tug.bite(3)
  expect tug.is_free()

  tug.bite(4)
  expect not tug.grow(4, none) and tug.hold == 21
}

test "a root that clasps something counts twice" {
  var tug = tuft(2)
  expect tug.grow(1, 0)
  expect tug.loads() == [5, 3, 1, 2]
}

type Move = grow(parent: u8, clasps: Bool) | bite(u8)

test "a root's load is just what a bite there takes away" (moves: List<Move>) {
  // The wide tuft keeps the turnip in through several bites.
  var tug = tuft(60)
  for move in moves {
    newest = tug.roots.all.size - 1
    match move {
      :grow(back, clasps) => _ = tug.grow(newest - Int(back) % 8, if clasps { 0 } else { none })
      :bite(back) => tug.bite(newest - Int(back) % 8)
    }
  }

  for id, load in tug.loads() {
    var bitten = copy tug.roots
    bitten.bite(id)
    expect load == tug.hold - bitten.all.sum(living_grip_of)
  }
}

test "a thing comes up once however many roots hold it, and only if it was buried" {
  var tug = tuft(1)
  for thing in [2, 0, 2, 3] { expect tug.grow(tail, thing) }
  expect tug.grow(1, 1) and tug.harvest(3) == []
  tug.bite(1)
  expect tug.harvest(3) == [0, 2]
}

test "taking back the strand that a bitten twig hung from leaves the twig dead, until the next" {
  var tug = tuft(60)
  (strand, twig) = (61, 63)
  for parent in [1, 61, 62, 63] { expect tug.grow(parent, none) }
  tug.bite(twig)
  tug.bite(strand)
  tug.take_back()
  expect tug.roots.all[strand..].map(root => root.is_living) == [true, true, false, false]
  tug.take_back()
  expect tug.roots.all.all(root => root.is_living) and tug.bites.is_empty()
}

test "taking back the bite that freed the turnip puts it back in the ground" {
  var tug = tuft(23)
  tug.bite(1)
  before = copy tug
  tug.bite(tail)
  tug.bite(2)  // This comes too late to count.
  tug.take_back()
  expect tug == before and not tug.is_free()
}

type Turn = grow(back: u8, clasps: Bool) | bite(back: u8) | take_back

test "whatever is taken back, the roots are as if only the other bites had been made" (
  turns: List<Turn>,
) {
  // The model is just each root's parent and grip, and a pile of bites.
  var tug = tuft(30), grown = List.filled(31, (tail, 1)), pile = List<RootId>()
  for turn in turns {
    match turn {
      :grow(back, clasps) => {
        parent = grown.size - 1 - Int(back) % 8
        if tug.grow(parent, if clasps { 0 } else { none }) { grown.push((parent, 1 + Int(clasps))) }
      }
      :bite(back) => {
        root = if back == 255 { tail } else { grown.size - 1 - Int(back) % 8 }
        if not tug.is_free() and not pile.has(root) { pile.push(root) }
        tug.bite(root)
      }
      :take_back => {
        _ = pile.pop()
        tug.take_back()
        expect not tug.is_free()
      }
    }

    var lives = List<Bool>(), hold = 0
    for id, (parent, grip) in grown {
      lives.push(not pile.has(id) and (id == tail or lives[parent]))
      if lives[id] { hold += grip }
    }

    expect tug.roots.all.map(root => root.is_living) == lives
    expect tug.hold == hold and tug.bites == pile
  }
}
