// What each relative wants to come up, or dreads.
import random
import ./family { Relative }
import ./roots { Roots }
import ./things { Kind, Thing }

pub data Hope { relative: Relative, kind: Kind, is_dread: Bool }

// Whether its relative would be pleased if the turnip came up with these roots. One spoon is enough
// to count as spoons.
pub fn Hope.is_met(self, roots: Roots, buried: [Thing]) -> Bool {
  for id, thing in buried {
    if thing.kind == @kind and roots.holds(id) { return not @is_dread }
  }

  @is_dread
}

// The kinds of treasure that are in the soil.
fn treasures(buried: [Thing]) -> List<Kind> {
  Kind.all.filter(kind => kind != :stone and buried.any(thing => thing.kind == kind))
}

table dread_count(kinds: Size) -> Size {
  0..=2 => 0
  3..=4 => 1
  else  => 2
}

// The hopes are in the order that the family stands in.
pub fn deal(buried: [Thing], seed: Int) -> List<Hope> {
  // These aren't the dice that bury things or grow roots.
  var dice = random.stream(seed, 1)
  found = treasures(buried)
  var others = found.filter(kind => kind is not (:parcel | :cellar))
  dice.shuffle(edit others)
  var relatives: List<Relative> = Relative.all
  dice.shuffle(edit relatives)

  // The parcel and the cellar are dealt first, and the dreads last.
  if found.has(:parcel) { relatives = [:baby] + relatives.filter(it => it != :baby) }
  kinds = [Kind.parcel, :cellar].filter(kind => found.has(kind)) + others
  count = min(kinds.size, relatives.size)
  List
    .filled_by(count, turn => Hope {
      relative: relatives[turn],
      kind: kinds[turn],
      is_dread: turn >= count - dread_count(count),
    })
    .sorted_by(hope => Int(hope.relative))
}
