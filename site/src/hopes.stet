// What each relative wants to come up, or dreads.
import random
import ./family { Relative }
import ./roots { Roots }
import ./things { Kind, Thing }

pub data Hope { relative: Relative, kind: Kind, is_dread: Bool }

// Whether its relative would be pleased if the turnip came up with these roots. One spoon is enough
// to count as spoons.
pub fn Hope.is_met(self, roots: Roots, buried: [Thing]) -> Bool {
  spec is_held = any id, thing in buried { thing.kind == @kind and roots.holds(id) }
  claim result == if @is_dread { not is_held } else { is_held }

  for id, thing in buried {
    if thing.kind == @kind and roots.holds(id) { return not @is_dread }
  }

  @is_dread
}

spec fn is_buried(buried: [Thing], kind: Kind) -> Bool { buried.any(thing => thing.kind == kind) }

spec fn treasure_kinds(buried: [Thing]) -> Int {
  Kind.all.count(kind => kind != :stone and is_buried(buried, kind))
}

// The hopes are in the order that the family stands in.
pub fn deal(buried: [Thing], seed: Int) -> List<Hope> {
  spec kind_count = treasure_kinds(buried)
  claim result.size == min(kind_count, 7)
  claim result.count(hope => hope.is_dread)
    == if kind_count >= 5 { 2 } else if kind_count >= 3 { 1 } else { 0 }
  claim every hope in result { hope.kind != :stone and is_buried(buried, hope.kind) }
  claim result.all_distinct(hope => hope.kind) and result.all_distinct(hope => hope.relative)
  claim if is_buried(buried, :cellar) { result.any(it => it.kind == :cellar and not it.is_dread) }
  claim if is_buried(buried, :parcel) {
    result.has(Hope { relative: :baby, kind: :parcel, is_dread: false })
  }

  // These aren't the dice that bury things or grow roots.
  var dice = random.stream(seed, 1)
  kinds = kinds_in_turn(buried, edit dice)
  relatives = relatives_in_turn(kinds.has(:parcel), edit dice)
  paired(relatives, kinds).sorted_by(hope => Int(hope.relative))
}

// The kinds of treasure, with the parcel and the cellar first.
fn kinds_in_turn(buried: [Thing], edit dice: random.Rng) -> List<Kind> {
  claim result.size == treasure_kinds(buried)
  claim result.all_distinct(kind => kind)
  claim every kind in result { kind != :stone and is_buried(buried, kind) }
  claim if is_buried(buried, :parcel) { result.get(0) == :parcel }
  claim if is_buried(buried, :cellar) { result.get(0) == :cellar or result.get(1) == :cellar }

  var kinds = Kind.all.filter(
    kind => kind is not (:stone | :parcel | :cellar) and buried.any(thing => thing.kind == kind)
  )
  spec unshuffled = kinds
  proof two_are_set_aside(buried)
  prove kinds.all_distinct(kind => kind)
  dice.shuffle(edit kinds)
  proof permutation_distinct(kinds, unshuffled, kind => kind)
  prove every kind in kinds {
    kind is not (:stone | :parcel | :cellar) and is_buried(buried, kind)
  }

  if buried.any(thing => thing.kind == :cellar) { kinds.insert(0, :cellar) }
  if buried.any(thing => thing.kind == :parcel) { kinds.insert(0, :parcel) }
  kinds
}

proof fn two_are_set_aside(buried: [Thing]) {
  claim treasure_kinds(buried)
    == Kind.all.count(kind => kind is not (:stone | :parcel | :cellar) and is_buried(buried, kind))
      + Int(is_buried(buried, :cellar))
      + Int(is_buried(buried, :parcel))

  count_differs_at(
    Kind.all,
    Int(Kind.cellar),
    kind => kind != :stone and is_buried(buried, kind),
    kind => kind is not (:stone | :cellar) and is_buried(buried, kind),
  )
  count_differs_at(
    Kind.all,
    Int(Kind.parcel),
    kind => kind is not (:stone | :cellar) and is_buried(buried, kind),
    kind => kind is not (:stone | :parcel | :cellar) and is_buried(buried, kind),
  )
}

fn relatives_in_turn(is_baby_first: Bool, edit dice: random.Rng) -> List<Relative> {
  claim result.size == 7 and result.all_distinct(relative => relative)
  claim if is_baby_first { result[0] == :baby }

  var relatives: List<Relative> = Relative.all
  dice.shuffle(edit relatives)
  proof permutation_distinct(relatives, Relative.all, relative => relative)
  if is_baby_first {
    relatives.insert(0, relatives.remove(relatives.find(:baby) else panic("there's no baby")))
  }

  relatives
}

// The dreads are dealt last.
fn paired(relatives: [Relative], kinds: [Kind]) -> List<Hope> {
  claim result.size == min(relatives.size, kinds.size)
  claim result.count(hope => hope.is_dread) == dread_count(result.size)
  claim every turn, hope in result {
    hope.relative == relatives[turn]
      and hope.kind == kinds[turn]
      and (turn >= 2 or not hope.is_dread)
  }

  count = min(relatives.size, kinds.size)
  first_dread = count - dread_count(count)
  var dealt = List<Hope>()
  for turn in 0..count {
    invariant dealt.count(hope => hope.is_dread) == max(turn - first_dread, 0)

    dealt.push(Hope { relative: relatives[turn], kind: kinds[turn], is_dread: turn >= first_dread })
  }

  dealt
}

table dread_count(hopes: Size) -> Size {
  0..=2 => 0
  3..=4 => 1
  else  => 2
}
