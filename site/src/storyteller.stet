// Plays the whole tale for a reader who would rather watch.
import shading { Vec2, vec2 }
import ./dice { Dice }
import ./plant
import ./roots { RootId, tail }
import ./things
import ./world { Hand, World, step_seconds }

const can_speed = 17.0
const seconds_to_admire = 17.0

// The can goes from `can_at` through each place in `route`. Nothing happens until `pause` is over.
pub type Storyteller { can_at: Vec2, route: List<Vec2>, pause: F32 = 1.5, bites: Int = 0 }

// The route loops round one side of the plot, rains on it from above, and then does the other side.
const one_side: [Vec2; 7] = [
  vec2(25, -30),
  vec2(45, -26),
  vec2(62, 14),
  vec2(92, 12),
  vec2(92, 44),
  vec2(62, 36),
  vec2(25, 46),
]

pub fn Storyteller.new(seed: Int) -> Storyteller {
  var dice = Dice(seed), route = List<Vec2>()
  first: F32 = if dice.chance(0.5) { 1 } else { -1 }
  for side in [first, -first] {
    for place in one_side { route.push(place * vec2(side, 1) + dice.in_circle(6)) }
  }

  Storyteller { can_at: vec2(first * 18, -32), route }
}

pub fn has_finished(world: World) -> Bool { world.flight.age > seconds_to_admire }

// If the reader has got as far as the mouse, the storyteller goes on from there.
pub fn Storyteller.step(edit self, edit world: World) {
  // She never passes a bite of hers off as the reader's, or takes one of the reader's for her own.
  claim if old world.mouse.is_busy() {
    identical(world, old world)
  } else {
    not world.mouse.is_busy() or world.sender == :storyteller
  }

  claim world.biters == old world.biters

  if world.is_won() or world.mouse.is_busy() { return }

  @pause -= step_seconds
  if world.tool == :can and not @route.is_empty() { return @water(edit world) }
  if @pause > 0 { return }
  if world.tool == :can {
    world.choose(:mouse)
    @pause = 4
    return
  }

  root = careful_bite(world, most: 0.25 + F32(@bites) * 0.2)
  world.aim_at(root)
  world.nibble(root, :storyteller)
  (@bites, @pause) = (@bites + 1, 1.8)
}

fn Storyteller.water(edit self, edit world: World) {
  world.point(Hand { at: @can_at, is_pressed: @pause <= 0 })
  if @pause > 0 { return }

  @can_at += (@route[0] - @can_at).normalize_or_zero() * (can_speed * step_seconds)
  if (@route[0] - @can_at).length() < 1 { _ = @route.remove(0) }
  if @route.is_empty() {
    world.point(none)
    @pause = 5
  }
}

// Whether a bite at this root would help, and disappoint nobody who's pleased now.
spec fn is_harmless(world: World, root: RootId) -> Bool {
  world.plant.tug.roots.is_living(root) and every hope in world.hopes {
    not world.pleases(hope)
      or hope.is_met(world.plant.tug.after_bite(root).roots, world.plant.things)
  }
}

// First she lets go of what's dreaded. Then she takes the tautest branch, up to `most`, that no
// hope depends on. Near the end every branch is tauter than that, and she settles for the newest
// root that she can spare.
fn careful_bite(world: World, most: F32 = 1) -> RootId {
  // She disappoints someone only if every bite would.
  claim is_harmless(world, result)
    or every id in 0..world.plant.joints.size { not is_harmless(world, id) }

  (tautness, loads) = (world.strain.tautness, world.plant.tug.loads())
  var branches = List<RootId>()
  for id, root in world.plant.tug.roots.all {
    starts_a_branch = loads[root.parent] > loads[id] + 2
    if starts_a_branch and 0 < tautness[id] <= most { branches.push(id) }
  }

  branches.sort_by(id => (-tautness[id], loads[id]))
  best = grips_on_dreads(world).sorted_by(id => loads[id]) + branches
  if best.first_where(id => can_spare(world, id)) is some(branch) { return branch }

  for id in reverse 0..world.plant.joints.size {
    if can_spare(world, id) { return id }
  }

  tail
}

// The first root in each living strand to clasp something dreaded.
fn grips_on_dreads(world: World) -> List<RootId> {
  dreaded = world.hopes.filter(hope => hope.is_dread).map(hope => hope.kind)
  all = world.plant.tug.roots.all
  var grips = List<RootId>(), is_past_one = List.filled(all.size, false)
  for id, root in all {
    if is_past_one[root.parent] {
      is_past_one[id] = true
    } else if root.is_living
        and root.clasps is some(thing)
        and dreaded.has(world.plant.things[thing].kind) {
      is_past_one[id] = true
      grips.push(id)
    }
  }

  grips
}

fn can_spare(world: World, root: RootId) -> Bool {
  claim result == is_harmless(world, root)

  if not world.plant.tug.roots.is_living(root) { return false }
  after = world.plant.tug.after_bite(root)
  world.hopes.all(hope => not world.pleases(hope) or hope.is_met(after.roots, world.plant.things))
}

test "the storyteller grows tens of thousands of hairs, and lands the cellar in several bites" {
  set_time_limit(2m)
  seed = each(1..=6)
  var world = World(things.Kind.all, seed), teller = Storyteller(seed)
  while not has_finished(world) and world.time < 180 {
    teller.step(edit world)
    world.step()
  }

  expect has_finished(world) and teller.bites >= 4
  expect world.plant.joints.size * plant.hairs_per_root > 30_000
  expect world.harvest.any(id => world.plant.things[id].kind == :cellar)
}
