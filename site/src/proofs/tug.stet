// Lemmas for tug.stet. Those about sums go by induction on `count`, the number of roots added up.
part of tug

proof fn a_bite_takes_its_load(before: [Root], after: [Root], bitten: Int, count: Int) {
  decreases count
  require 0 <= count <= before.size and after.size == before.size
  require every id, root in before {
    after[id].clasps == root.clasps
      and after[id].is_living == (root.is_living and not hangs_from(before, id, bitten))
  }

  claim before[..count].sum(living_grip_of) - after[..count].sum(living_grip_of)
    == range_list(0, count)
      .sum(id => if hangs_from(before, id, bitten) { living_grip_at(before, id) } else { 0 })

  if count > 0 { a_bite_takes_its_load(before, after, bitten, count - 1) }
}

// `loads` has each root hand its load to its parent, newest first. This says whether the grip of
// `id` has got to `root`, once the roots from `done` onward have had their turn.
spec fn has_reached(roots: Roots, id: Int, root: Int, done: Int) -> Bool {
  decreases id
  claim if result { root <= id }

  id == root
    or (max(done, 1) <= id < roots.all.size
      and has_reached(roots, roots.all[id].parent, root, done))
}

// How much of the first `count` roots' grip has got to `root` by then.
spec fn gathered(roots: Roots, root: Int, done: Int, count: Int) -> Int {
  decreases count

  if count <= 0 { return 0 }
  gathered(roots, root, done, count - 1)
    + if has_reached(roots, count - 1, root, done) {
      living_grip_at(roots.all, count - 1)
    } else {
      0
    }
}

proof fn each_root_starts_with_its_own_grip(roots: Roots, root: Int, count: Int) {
  require 0 <= root
  claim gathered(roots, root, roots.all.size, count)
    == if root < count { living_grip_at(roots.all, root) } else { 0 }
}

proof fn a_turn_reaches_the_parent(roots: Roots, id: Int, root: Int, turn: Int) {
  decreases id
  require 1 <= turn < roots.all.size

  spec is_handed_on = root == roots.all[turn].parent and has_reached(roots, id, turn, turn + 1)
  claim has_reached(roots, id, root, turn)
    == (has_reached(roots, id, root, turn + 1) or is_handed_on)
  claim not (has_reached(roots, id, root, turn + 1) and is_handed_on)

  if turn < id < roots.all.size {
    a_turn_reaches_the_parent(roots, roots.all[id].parent, root, turn)
  }
}

proof fn a_turn_adds_to_the_parent(roots: Roots, root: Int, turn: Int, count: Int) {
  decreases count
  require 1 <= turn < roots.all.size
  claim gathered(roots, root, turn, count)
    == gathered(roots, root, turn + 1, count)
      + if root == roots.all[turn].parent { gathered(roots, turn, turn + 1, count) } else { 0 }

  if count > 0 {
    a_turn_reaches_the_parent(roots, count - 1, root, turn)
    a_turn_adds_to_the_parent(roots, root, turn, count - 1)
  }
}

proof fn each_root_ends_with_its_load(roots: Roots, root: Int, count: Int) {
  decreases count
  require 0 <= count
  claim gathered(roots, root, 1, count)
    == range_list(0, count)
      .sum(id => if hangs_from(roots.all, id, root) { living_grip_at(roots.all, id) } else { 0 })

  if count > 0 {
    all_turns_reach_the_whole_strand(roots, count - 1, root)
    each_root_ends_with_its_load(roots, root, count - 1)
  }
}

proof fn all_turns_reach_the_whole_strand(roots: Roots, id: Int, root: Int) {
  claim has_reached(roots, id, root, 1) == hangs_from(roots.all, id, root)
}
