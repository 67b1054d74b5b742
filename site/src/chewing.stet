// Why careful chewing can land the cellar, or anything else that's held. The page doesn't call
// this: it's a way to play, written out so that it can be proved to work.
import ./roots { Root, RootId, hangs_from }
import ./tug { Tug, grip_of, living_grip_of }

// The grip of the one strand that runs from this root back to the turnip.
pub spec fn strand_grip(all: [Root], end: Int) -> Int {
  range_list(0, all.size).sum(id => grip_on_strand(all, end, id))
}

spec fn grip_on_strand(all: [Root], end: Int, id: Int) -> Int {
  if 0 <= id < all.size and hangs_from(all, end, id) { grip_of(all[id]) } else { 0 }
}

// Bites every root, newest first, but those between `kept` and the turnip.
pub fn chew_round(tug: Tug, kept: RootId) -> Tug {
  require tug.roots.is_living(kept)
  claim if tug.roots.all[kept].clasps is some(thing)
      and strand_grip(tug.roots.all, kept) <= tug.grown * 7 / 8 {
    result.has_landed(thing)
  }

  all = tug.roots.all
  var chewed = tug, spared = kept
  for id in reverse 1..all.size {
    invariant spared < id and every other in 0..id {
      hangs_from(all, kept, other) == hangs_from(all, spared, other)
    }

    invariant chewed.roots.is_living(kept)
    invariant chewed.is_free() or every other in id..all.size {
      hangs_from(all, kept, other) or not chewed.roots.all[other].is_living
    }

    proof same_parents_make_the_same_strands(all, chewed.roots.all, kept, id)
    if id == spared { spared = all[id].parent } else { chewed.bite(id) }
  }

  prove if not chewed.is_free() { chewed.hold <= strand_grip(all, kept) } by {
    only_the_strand_holds(all, chewed.roots.all, kept, all.size)
  }

  proof roots.lives_exactly_when_joined(chewed.roots, kept)
  chewed
}

proof fn same_parents_make_the_same_strands(a: [Root], b: [Root], id: Int, above: Int) {
  require a.size == b.size and every other, root in b { root.parent == a[other].parent }
  claim hangs_from(a, id, above) == hangs_from(b, id, above)
}

proof fn only_the_strand_holds(all: [Root], chewed: [Root], kept: Int, count: Int) {
  decreases count
  require 0 <= count <= all.size and chewed.size == all.size
  require every id, root in chewed {
    root.clasps == all[id].clasps and (hangs_from(all, kept, id) or not root.is_living)
  }

  claim chewed[..count].sum(living_grip_of)
    <= range_list(0, count).sum(id => grip_on_strand(all, kept, id))

  if count > 0 { only_the_strand_holds(all, chewed, kept, count - 1) }
}
