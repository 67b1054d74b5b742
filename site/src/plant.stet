// Where the roots are, and how they feel their way toward water. Every root is added through the
// Tug, which has the last word on whether it may grow.
import shading { Vec2, clamp, direction, mix, noise, sin, smoothstep, vec2 }
import ./plot
import ./roots { RootId, ThingId, tail }
import ./things { Thing }
import ./tug { Tug }

pub const root_length = 1.1
pub const hairs_per_root = 8

// A time before the tale began, so that whatever happened then is over by its first frame.
pub const long_ago = -10.0

// A root drinks water that's this near, and clasps a thing that's this near.
const drinking_distance = 1.25
const clasping_distance = 0.6
const tendrils_per_thing = 3

// The far end of one root. When the land moves, the joint goes wherever `anchor` does. Near a
// buried thing that's the thing's middle, so the roots stay wound round it. `from_tail` is measured
// along the strand.
pub data Joint { at: Vec2, heading: Vec2, anchor: Vec2, born: F32, from_tail: F32 = 0 }

// A bead of water in the soil, and the root that's making for it. It dries up if that takes more
// than `patience` spurts of growth.
pub data Bead { at: Vec2, root: RootId, heading: Vec2, patience: Int = 170 }

// A root that winds round a thing, whether or not there's water. One that's cut off waits, in case
// the bite is taken back.
type Tendril { root: RootId, thing: ThingId, length_left: Int }

// `tenants` has the latest root in each small square of soil.
pub type Plant {
  pub readonly things: List<Thing>,
  pub readonly tug: Tug = Tug(),
  pub readonly joints: List<Joint>,
  pub readonly beads: List<Bead> = [],
  tendrils: List<Tendril> = [],
  tenants: Map<Int, RootId> = Map(),
}
  claim @joints.size == @tug.roots.all.size
  // Each root that has grown clasps what its joint touches, and nothing that wasn't buried.
  claim @tug.roots.all[tail].clasps is none
  claim every id in 1..@joints.size {
    @tug.roots.all[id].clasps == touched(@things, @joints[id].at)
  }
  // Nothing is dug up or moved, and only a bite or its mending changes a root that has grown.
  claim every method { identical(@things, old @things) }
  claim every method {
    @joints.size >= old @joints.size
      and every id, joint in old @joints { identical(@joints[id], joint) }
  }
  claim every method except [bite, take_back] { @tug.has_only_grown(old @tug) }

pub fn Plant.new(take things: List<Thing>) -> Plant {
  claim identical(result.things, old things) and result.tug == Tug()

  tip = Joint { at: plot.tail_tip, heading: vec2(0, 1), anchor: plot.tail_tip, born: long_ago }
  Plant { things, joints: [tip] }
}

pub fn Plant.bulb_radius(self) -> F32 {
  mix(plot.seedling_radius, plot.full_radius, smoothstep(0, 4500, F32(@joints.size)))
}

// Leaves a bead of water for a living root to find, unless there's one there to drink it already.
pub fn Plant.water(edit self, near: Vec2) {
  claim identical(self, Plant { ..old self, beads: @beads })

  at = plot.within_soil(near)
  if @things.any(thing => thing.distance(at) < 0) { return }

  var best = tail, least = F32.max_value()
  for id, joint in @joints {
    if not @tug.roots.is_living(id) { continue }
    if @gap(id, at) < drinking_distance { return }
    if joint.cost_to(at) < least { (best, least) = (id, joint.cost_to(at)) }
  }

  @beads.push(Bead { at, root: best, heading: @joints[best].heading })
}

// If the nearest root always went for the water, there would be one long trunk that wandered after
// the can. Counting part of the way home as well makes many strands fan out from the turnip.
fn Joint.cost_to(self, place: Vec2) -> F32 { (@at - place).length() + @from_tail * 0.7 }

// The cost knows nothing of what's in the way, so a root that has got much nearer takes over too.
fn Joint.takes_over(self, other: Joint, place: Vec2) -> Bool {
  @cost_to(place) < other.cost_to(place)
    or (@at - place).length() < (other.at - place).length() * 0.45
}

pub fn Plant.bite(edit self, root: RootId) {
  claim @tug == old @tug.after_bite(root)

  @tug.bite(root)

  // Water that a dead root was making for is left to the living.
  for bead in replace(edit @beads, []) {
    if @tug.roots.is_living(bead.root) { @beads.push(bead) } else { @water(bead.at) }
  }
}

pub fn Plant.take_back(edit self) {
  claim @tug == old @tug.after_taking_back()

  @tug.take_back()
}

// Lengthens each growing strand by one root.
pub fn Plant.spurt(edit self, time: F32) {
  first_new = @joints.size
  var beads = replace(edit @beads, []), busy = Set<RootId>()
  beads.retain(bead => bead.patience > 0 and @gap(bead.root, bead.at) > drinking_distance)
  for edit bead in beads {
    // Beads take turns at a root. Once no root can come, they all dry up together.
    if busy.has(bead.root) and not @tug.is_free() { continue }
    busy.add(bead.root)
    @reach_for(edit bead, time)
  }

  for index in 0..@tendrils.size { @wind(index, time) }

  // A strand forks where some of its beads follow the new tip, and others are left behind.
  for edit bead in beads {
    for id in first_new..@joints.size {
      if @joints[id].takes_over(@joints[bead.root], bead.at) {
        (bead.root, bead.heading) = (id, @joints[id].heading)
      }
    }
  }

  @beads = beads
}

pub fn Plant.gap(self, root: RootId, to: Vec2) -> F32 { (@joints[root].at - to).length() }

fn Plant.reach_for(edit self, edit bead: Bead, time: F32) {
  from = @joints[bead.root].at
  bead.heading = @heading_for(bead)
  bead.patience -= 1

  // Where a living root is already in the way, that one takes up the search. So the roots spread
  // out as lace, and never pile up.
  tenant = @tenants.get(square_of(from + bead.heading * root_length))
  if tenant is some(id) and id != bead.root and @tug.roots.is_living(id) {
    bead.root = id
  } else if @sprout(bead.root, bead.heading, time) is some(child) {
    bead.root = child
  }
}

fn Plant.heading_for(self, bead: Bead) -> Vec2 {
  (from, gap) = (@joints[bead.root].at, @gap(bead.root, bead.at))
  straight = (bead.at - from).normalize_or_zero()

  // A root can run up and down the side of a long thing without finding the way round. So when
  // there's only just time to reach the bead, it goes straight across whatever is in the way.
  if F32(bead.patience) < gap + 2 { return straight }

  // A root stops meandering as it gets near, or it could circle the bead for ever.
  meander = direction((noise(from * 0.22) - 0.5) * 2.6 * smoothstep(1, 6, gap))
  @steer_clear(from, (bead.heading * 0.9 + straight.rotate(meander)).normalize_or_zero())
}

// Turns a root aside, so that it slides along a thing that's in its way.
fn Plant.steer_clear(self, from: Vec2, heading: Vec2) -> Vec2 {
  ahead = from + heading * root_length
  thing = @things.first_where(it => it.distance(ahead) < 0.2) else return heading
  outward = thing.outward(from)
  (along_edge(outward, heading) + outward * (0.2 - thing.distance(from))).normalize_or_zero()
}

// Of the two ways along an edge, the one that's nearer to `heading`.
fn along_edge(outward: Vec2, heading: Vec2) -> Vec2 {
  outward.perpendicular() * F32(1).copysign(outward.perpendicular().dot(heading))
}

// A tendril follows its thing's edge, and weaves in and out across it.
fn Plant.wind(edit self, index: Size, time: F32) {
  tendril = copy @tendrils[index]
  if tendril.length_left == 0 or not @tug.roots.is_living(tendril.root) { return }

  (thing, joint) = (@things[tendril.thing], @joints[tendril.root])
  outward = thing.outward(joint.at)
  weave = sin(F32(tendril.length_left) * 0.65) * 1.3 - 0.5 - thing.distance(joint.at)
  wanted = along_edge(outward, joint.heading) + outward * clamp(weave, -1.5, 1.5)
  child =
    @sprout(tendril.root, (joint.heading * 0.8 + wanted).normalize_or_zero(), time) else return
  @tendrils[index] = Tendril { ..tendril, root: child, length_left: tendril.length_left - 1 }
}

fn Plant.sprout(edit self, parent: RootId, heading: Vec2, time: F32) -> RootId? {
  at = plot.within_soil(@joints[parent].at + heading * root_length)
  (clasped, anchor) = (touched(@things, at), @anchor_of(at))
  if not @tug.grow(parent, clasped) { return none }

  child = @joints.size
  from_tail = @joints[parent].from_tail + root_length
  @joints.push(Joint { at, heading, anchor, born: time, from_tail })
  @tenants[square_of(at)] = child
  if clasped is some(thing) { @start_tendril(child, thing) }
  child
}

// Things are buried too far apart for a place to touch two.
fn touched(buried: [Thing], at: Vec2) -> ThingId? {
  claim match result {
    some(id) => id < buried.size and buried[id].distance(at) < clasping_distance
    none => every thing in buried { not (thing.distance(at) < clasping_distance) }
  }

  buried.find_where(thing => thing.distance(at) < clasping_distance)
}

fn Plant.start_tendril(edit self, root: RootId, thing: ThingId) {
  others = @tendrils.count(tendril => tendril.thing == thing and @tug.roots.is_living(tendril.root))
  is_first_touch = @tug.roots.all[@tug.roots.all[root].parent].clasps != thing
  if others >= tendrils_per_thing or not is_first_touch { return }

  length_left = (@things[thing].reach() * 3.2).to_int_clamped()
  @tendrils.push(Tendril { root, thing, length_left })
}

fn Plant.anchor_of(self, at: Vec2) -> Vec2 {
  var anchor = at
  for thing in @things {
    anchor += (thing.at - at) * smoothstep(4.5, 1, thing.distance(at))
  }

  anchor
}

fn square_of(at: Vec2) -> Int {
  square = (plot.within_soil(at) / 0.75).map(shading.floor)
  square.y.to_int_clamped(-99, 99) * 1000 + square.x.to_int_clamped(-499, 499)
}
