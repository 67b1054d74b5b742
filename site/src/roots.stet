// Which root grew from which, which have been bitten, and what they hold. There are no places or
// lengths here. Other modules can change the roots only through these methods, so the rules hold
// whatever they do.

// A root's number is its place in the order of growth, and a thing's is its place in the list of
// what was buried.
pub type RootId = Size
pub type ThingId = Size

// The first root is the turnip's own tail, and all the others branch from it.
pub const tail: RootId = 0

// One short length of root. The tail is its own parent.
pub data Root { parent: RootId, clasps: ThingId?, is_bitten: Bool = false, is_living: Bool = true }

pub type Roots { pub readonly all: List<Root> }
  claim @all.size > 0 and @all[tail].is_living == not @all[tail].is_bitten
  claim @all[tail].parent == tail and every id in 1..@all.size { @all[id].parent < id }
  claim every id in 1..@all.size {
    @all[id].is_living == (not @all[id].is_bitten and @all[@all[id].parent].is_living)
  }

pub fn Roots.new() -> Roots {
  claim result.all == [Root { parent: tail, clasps: none }]

  Roots { all: [Root { parent: tail, clasps: none }] }
}

pub fn Roots.is_living(self, id: RootId) -> Bool { id < @all.size and @all[id].is_living }

// Adds a root at the end of a living one. Returns false, and adds nothing, for any other parent.
pub fn Roots.grow(edit self, parent: RootId, clasps: ThingId?) -> Bool {
  claim result == old @is_living(parent)
  claim @all == if result { old @all + [Root { parent, clasps }] } else { old @all }

  if not @is_living(parent) { return false }
  @all.push(Root { parent, clasps })
  true
}

// Bites through one root, which kills it and all that grew from it.
pub fn Roots.bite(edit self, bitten: RootId) {
  require bitten < @all.size
  claim @all.size == old @all.size
  claim every id, root in old @all {
    @all[id].parent == root.parent
      and @all[id].clasps == root.clasps
      and @all[id].is_bitten == (root.is_bitten or id == bitten)
  }

  claim every id, root in old @all {
    @all[id].is_living == (root.is_living and not hangs_from(old @all, id, bitten))
  }

  @all[bitten].is_bitten = true
  @all[bitten].is_living = false

  // A parent comes before its children, so one pass reaches them all.
  for id in bitten + 1..@all.size {
    if not @all[@all[id].parent].is_living { @all[id].is_living = false }
  }
}

// Makes a bitten root whole again. What hangs from it lives, as far as any other bite.
pub fn Roots.mend(edit self, mended: RootId) {
  require mended < @all.size
  claim @all.size == old @all.size
  claim every id, root in old @all {
    @all[id].parent == root.parent
      and @all[id].clasps == root.clasps
      and @all[id].is_bitten == (root.is_bitten and id != mended)
  }

  // Mending never kills a root.
  claim every id, root in old @all { @all[id].is_living or not root.is_living }

  @all[mended].is_bitten = false
  for id in mended..@all.size {
    invariant every other in 0..id {
      @all[other].is_living
        == (not @all[other].is_bitten and (other == tail or @all[@all[other].parent].is_living))
    }

    @all[id].is_living = not @all[id].is_bitten and (id == tail or @all[@all[id].parent].is_living)
  }
}

pub fn Roots.after_mending(self, mended: RootId) -> Roots {
  proved require mended < @all.size

  var after = self
  after.mend(mended)
  after
}

// Whether the thing would come up with the turnip.
pub fn Roots.holds(self, thing: ThingId) -> Bool {
  @all.any(root => root.is_living and root.clasps == thing)
}

// Whether the strand from this root back to the turnip takes in `above`, which may be the root
// itself.
pub spec fn hangs_from(all: [Root], id: Int, above: Int) -> Bool {
  decreases id
  claim if result { above <= id }

  id == above
    or (tail < id < all.size and all[id].parent < id and hangs_from(all, all[id].parent, above))
}

// Follows a strand from this root back to the turnip, and says whether it's unbitten all the way.
pub spec fn is_unbroken(all: [Root], id: Int) -> Bool {
  decreases id

  if id < 0 or id >= all.size or all[id].is_bitten { return false }
  id == tail or (all[id].parent < id and is_unbroken(all, all[id].parent))
}

pub proof fn lives_exactly_when_joined(roots: Roots, id: RootId) {
  decreases id
  claim roots.is_living(id) == is_unbroken(roots.all, id)

  if tail < id < roots.all.size { lives_exactly_when_joined(roots, roots.all[id].parent) }
}

pub proof fn comes_up_exactly_when_joined(roots: Roots, thing: ThingId) {
  claim roots.holds(thing)
    == any id in 0..roots.all.size { roots.all[id].clasps == thing and is_unbroken(roots.all, id) }

  prove every id in 0..roots.all.size { roots.all[id].is_living == is_unbroken(roots.all, id) } by {
    // The code only looks at a flag, which says the same as a walk along the strand would.
    lives_exactly_when_joined(roots, id)
  }
}

// So which roots live follows from which are bitten, whatever was bitten and mended on the way.
pub proof fn the_same_bites_leave_the_same_roots(one: Roots, other: Roots) {
  require one.all.size == other.all.size
  require every id, root in one.all {
    other.all[id].parent == root.parent
      and other.all[id].clasps == root.clasps
      and other.all[id].is_bitten == root.is_bitten
  }

  claim one.all == other.all

  prove every id in 0..one.all.size { one.all[id].is_living == other.all[id].is_living }
}
