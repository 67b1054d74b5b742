// The tug of war between the seven and the soil, in whole units of grip.
import ./roots { Root, RootId, Roots, ThingId, hangs_from, is_unbroken, tail }

part proofs/tug

// A root that's wound round something grips twice as hard as one in bare soil.
pub fn grip_of(root: Root) -> Int {
  if root.clasps is none { 1 } else { 2 }
}

pub fn living_grip_of(root: Root) -> Int {
  if root.is_living { grip_of(root) } else { 0 }
}

// `grown` is the grip of every root that ever grew, and `hold` is that of those still living.
// `bites` has the bitten roots, in the order that they were bitten.
pub type Tug {
  pub readonly roots: Roots,
  pub readonly grown: Int,
  pub readonly hold: Int,
  pub readonly bites: List<RootId> = [],
}
  claim @grown == @roots.all.sum(grip_of) and @grown > 0
  claim @hold == @roots.all.sum(living_grip_of)
  claim @bites.all_distinct(id => id) and every id in @bites { id < @roots.all.size }
  claim every id, root in @roots.all { root.is_bitten == @bites.has(id) }
  // So there's always room in the list for another bite, and `after_bite` is known to return.
  claim @bites.size == @roots.all.count(root => root.is_bitten)
  // If the turnip is out, it's the latest bite that freed it.
  claim if @hold <= @grown * 7 / 8 {
    @bites.last() is some(latest)
      and @roots.after_mending(latest).all.sum(living_grip_of) > @grown * 7 / 8
  }

pub fn Tug.new() -> Tug {
  claim not result.is_free() and every root in result.roots.all { not root.is_bitten }
  claim result.bites.is_empty()

  Tug { roots: Roots(), grown: 1, hold: 1 }
}

// The seven rise to the occasion, and pull seven eighths of whatever has grown. The last eighth is
// left for the mouse.
pub fn Tug.strength(self) -> Int { @grown * 7 / 8 }

// How much more grip the mouse has to bite away.
pub fn Tug.shortfall(self) -> Int { @hold - @strength() }

pub fn Tug.is_free(self) -> Bool { @shortfall() <= 0 }

// Whether a bite at this root would do any good.
pub fn Tug.can_bite(self, root: RootId) -> Bool { @roots.is_living(root) and not @is_free() }

// The living grip of a root and of all that hangs from it.
pub spec fn load_on(all: [Root], root: Int) -> Int {
  range_list(0, all.size)
    .sum(id => if hangs_from(all, id, root) { living_grip_at(all, id) } else { 0 })
}

spec fn living_grip_at(all: [Root], id: Int) -> Int {
  if 0 <= id < all.size { living_grip_of(all[id]) } else { 0 }
}

// Whether the turnip would be free after a bite at this root, as `bite` claims.
pub spec fn Tug.is_enough(self, root: Int) -> Bool {
  @hold - load_on(@roots.all, root) <= @grown * 7 / 8
}

// Adds a root, unless its parent is dead or the turnip is already out.
pub fn Tug.grow(edit self, parent: RootId, clasps: ThingId?) -> Bool {
  claim result == (old @roots.is_living(parent) and not old @is_free())
  claim if result { @roots.all == old @roots.all + [Root { parent, clasps }] }
  claim if not result { identical(self, old self) }
  claim @bites == old @bites

  // No amount of watering gets the turnip out.
  claim @is_free() == old @is_free()

  if @is_free() or not @roots.grow(parent, clasps) { return false }
  grip = grip_of(Root { parent, clasps })
  @grown += grip
  @hold += grip
  true
}

// Whether the roots are as they were `before`, but for new ones at the ends of living ones.
pub spec fn Tug.has_only_grown(self, before: Tug) -> Bool {
  @is_free() == before.is_free()
    and @bites == before.bites
    and @roots.all.size >= before.roots.all.size
    and every id, root in @roots.all {
      if id < before.roots.all.size {
        root == before.roots.all[id]
      } else {
        root.is_living and not @is_free()
      }
    }
}

// While the turnip is out, what it holds is settled, and a bite changes nothing.
pub fn Tug.bite(edit self, bitten: RootId) {
  require bitten < @roots.all.size
  claim if old @is_free() { identical(self, old self) } else { @roots.all[bitten].is_bitten }
  claim @roots.all.size == old @roots.all.size
  claim every id, root in old @roots.all {
    @roots.all[id].parent == root.parent
      and @roots.all[id].clasps == root.clasps
      and (id == bitten or @roots.all[id].is_bitten == root.is_bitten)
  }

  // It kills just what hangs from the bitten root, and takes away just that root's load.
  claim if not old @is_free() {
    every id, root in old @roots.all {
      @roots.all[id].is_living == (root.is_living and not hangs_from(old @roots.all, id, bitten))
    }
  }

  claim @bites
    == if old @is_free() or old @bites.has(bitten) { old @bites } else { old @bites + [bitten] }
  claim @grown == old @grown
  claim if not old @is_free() { @hold == old @hold - load_on(old @roots.all, bitten) }
  claim @is_free() == old @is_enough(bitten)

  // The mouse never makes it harder for the seven. That follows from the above, but it's said
  // without `load_on`, so a slip there can't hide it.
  claim @shortfall() <= old @shortfall()
  claim if old @can_bite(bitten) { @shortfall() < old @shortfall() }

  if @is_free() { return }
  if not @roots.all[bitten].is_bitten { @bites.push(bitten) }
  @roots.bite(bitten)
  @hold = @roots.all.sum(living_grip_of)
  proof a_bite_takes_its_load(old @roots.all, @roots.all, bitten, @roots.all.size)
  proof if old @roots.all[bitten].is_bitten {
    roots.the_same_bites_leave_the_same_roots(@roots, old @roots)
  } else {
    roots.the_same_bites_leave_the_same_roots(@roots.after_mending(bitten), old @roots)
  }
}

pub fn Tug.after_bite(self, bitten: RootId) -> Tug {
  require bitten < @roots.all.size
  claim never panics

  var after = self
  after.bite(bitten)
  after
}

// Mends the latest bite, if there is one.
pub fn Tug.take_back(edit self) {
  claim if old @bites.last() is some(latest) {
    @bites + [latest] == old @bites
  } else {
    identical(self, old self)
  }

  claim not @is_free() and @grown == old @grown

  // No root is removed or killed, and each holds what it held.
  claim @roots.all.size == old @roots.all.size
  claim every id, root in old @roots.all {
    @roots.all[id].parent == root.parent
      and @roots.all[id].clasps == root.clasps
      and (@roots.all[id].is_living or not root.is_living)
  }

  // Every root lives, but for those that an earlier bite cut off.
  claim every id, root in @roots.all {
    root.is_living == every earlier in @bites { not hangs_from(@roots.all, id, earlier) }
  }

  latest = @bites.pop() else return
  @roots.mend(latest)
  @hold = @roots.all.sum(living_grip_of)
}

pub fn Tug.after_taking_back(self) -> Tug {
  claim never panics

  var after = self
  after.take_back()
  after
}

// The brief's rule: the turnip is out, and an unbroken strand joins the thing to it.
pub spec fn Tug.has_landed(self, thing: Int) -> Bool {
  @is_free() and any id in 0..@roots.all.size {
    @roots.all[id].clasps == thing and is_unbroken(@roots.all, id)
  }
}

// The things that have landed, each once and in the order that they were buried.
pub spec fn Tug.landed(self, thing_count: Size) -> [Int] {
  if @is_free() {
    range_list(0, thing_count).filter(thing => @has_landed(thing))
  } else {
    []
  }
}

// Which of the buried things have come up.
pub fn Tug.harvest(self, thing_count: Size) -> List<ThingId> {
  claim result == @landed(thing_count)

  prove every thing in 0..thing_count {
    @has_landed(thing) == (@is_free() and @roots.holds(thing))
  } by {
    roots.comes_up_exactly_when_joined(@roots, thing)
  }

  List
    .filled_by(thing_count, thing => ThingId(thing))
    .filter(thing => @is_free() and @roots.holds(thing))
}

// The grip that each root passes on toward the turnip, which is what a bite there would take away.
pub fn Tug.loads(self) -> List<Int> {
  claim result.size == @roots.all.size
  claim every id, load in result { load == load_on(@roots.all, id) }

  var loads = @roots.all.map(living_grip_of)
  spec count = @roots.all.size
  prove every root, load in loads { load == gathered(@roots, root, count, count) } by {
    each_root_starts_with_its_own_grip(@roots, root, count)
  }

  for id in reverse 1..loads.size {
    // Each root has its own grip, and all that has been handed to it so far.
    invariant every root, load in loads { load == gathered(@roots, root, id, count) }

    loads[@roots.all[id].parent] += loads[id]
    prove every root, load in loads { load == gathered(@roots, root, id, count) } by {
      a_turn_adds_to_the_parent(@roots, root, id, count)
    }
  }

  prove every root, load in loads { load == load_on(@roots.all, root) } by {
    each_root_ends_with_its_load(@roots, root, count)
  }

  loads
}

pub proof fn the_seven_alone_are_just_short(tug: Tug) {
  require every root in tug.roots.all { not root.is_bitten }
  claim not tug.is_free()
  claim 0 < tug.hold - tug.strength() <= tug.hold / 8 + 1
}

// So the story can always be finished, whatever has grown.
pub proof fn one_bite_at_the_tail_is_enough(tug: Tug) {
  require tug.roots.all[tail].is_bitten
  claim tug.is_free()

  prove every id in 0..tug.roots.all.size { not tug.roots.all[id].is_living }
}

// The tally, the bubbles, the progress bar and the white strands all follow from the Tug.
pub proof fn taking_back_undoes_a_bite(tug: Tug, root: RootId) {
  require tug.can_bite(root)
  claim tug.after_bite(root).after_taking_back() == tug

  roots.the_same_bites_leave_the_same_roots(
    tug.after_bite(root).after_taking_back().roots,
    tug.roots,
  )
}

pub proof fn landed_has_just_what_has_landed(tug: Tug, thing_count: Size, thing: ThingId) {
  claim tug.landed(thing_count).has(thing) == (thing < thing_count and tug.has_landed(thing))
}
