import shading { vec2 }

fn dealt(kinds: [Kind], seed: Int) -> List<Hope> { deal(things.bury(kinds, seed), seed) }

test "with the usual things, five are wanted, the cellar among them, and two are dreaded" {
  hopes = dealt(things.usual, each(1..=12))
  expect hopes.map(hope => hope.relative) == Relative.all
  expect Set.of(hopes.map(hope => hope.kind)).size == 7
  expect hopes.count(hope => hope.is_dread) == 2
  expect hopes.any(hope => hope.kind == :cellar and not hope.is_dread)
}

test "a seed always has the same hopes, and each of the first twelve has its own" {
  expect dealt(things.usual, 1) == dealt(things.usual.reversed(), 1)
  expect Set.of(List.filled_by(12, seed => dealt(things.usual, seed + 1))).size == 12
}

test "spoons are dreaded beside the cellar and a parcel, and wanted by themselves" (seed: u32) {
  expect dealt([:cellar, :parcel, :spoon], seed).filter(it => it.is_dread).map(it => it.kind)
    == [:spoon]
  expect dealt([:spoon], seed).map(it => (it.kind, it.is_dread)) == [(:spoon, false)]
  expect dealt([:stone], seed).is_empty() and dealt([], seed).is_empty()
}

test "every choice of things to bury has hopes that keep the rules" {
  set_time_limit(2m)
  for choice in 0..1 << Kind.all.size {
    kinds = Kind.all.filter(kind => (choice >> Int(kind)) & 1 == 1)
    hopes = deal(kinds.map(kind => Thing { kind, at: vec2(0, 0) }), choice)
    count = kinds.count(kind => kind != :stone)
    expect hopes.size == min(count, 7)
    expect Set.of(hopes.map(hope => hope.kind)).size == hopes.size
    expect Set.of(hopes.map(hope => hope.relative)).size == hopes.size
    expect hopes.all(hope => hope.kind != :stone and kinds.has(hope.kind))
    expect hopes.count(hope => hope.is_dread) == [0, 0, 0, 1, 1, 2][min(count, 5)]
    expect hopes.any(hope => hope.kind == :cellar and not hope.is_dread) == kinds.has(:cellar)
    expect hopes.has(Hope { relative: :baby, kind: :parcel, is_dread: false }) == kinds.has(:parcel)
  }
}
