// One telling of the tale. It's all plain values, and knows nothing of the page or the GPU.
import shading { Vec2, mix, smoothstep, vec2 }
import ./aim { Aim }
import ./camera { Camera }
import ./dice { Dice }
import ./family { Family, Relative, Task }
import ./flight { Flight }
import ./hopes { Hope }
import ./land { Land }
import ./mouse { Mouse }
import ./plant { Plant, long_ago }
import ./roots { RootId, ThingId }
import ./strain { Strain }
import ./things { Kind, Thing }
import ./water { Water }

pub const step_seconds = 1.0 / 60.0

// Each growing strand gains one root in a spurt, and the picture has it creep out for that long.
const steps_per_spurt = 5
pub const spurt_seconds = steps_per_spurt * step_seconds

// Where the pointer is, in the world's units.
pub data Hand { at: Vec2, is_pressed: Bool = false }

// What the pointer is just now.
pub type Tool = can | mouse

pub type Player = reader | storyteller

// `harvest` is what has come up, and `revision` changes whenever the roots or the aim do. `primed`
// is the root that the hand was previewing as it pressed, until it moves or lets go. `sender` is
// who last sent the mouse, and `biters` has who sent her to each bite that hasn't been taken back.
// `unwatered` is where a press of the can came down, until it has poured.
pub type World {
  pub readonly plant: Plant,
  pub readonly strain: Strain,
  pub readonly hopes: List<Hope>,
  pub readonly harvest: List<ThingId> = [],
  pub readonly land: Land = Land(),
  pub readonly cottage_x: F32,
  pub readonly water: Water = Water(),
  pub readonly family: Family = Family(),
  pub readonly mouse: Mouse = Mouse(),
  pub readonly flight: Flight = Flight(),
  pub readonly tool: Tool = :can,
  pub readonly hand: Hand? = none,
  pub readonly can_tilt: F32 = 0,
  pub readonly aim: Aim? = none,
  pub readonly primed: RootId? = none,
  pub readonly sender: Player = :reader,
  pub readonly biters: List<Player> = [],
  pub camera: Camera = Camera {},
  pub readonly revision: Int = 0,
  pub readonly time: F32 = 0,
  unwatered: Vec2? = none,
  steps: Int = 0,
  dice: Dice,
}
  claim @harvest == @plant.tug.landed(@plant.things.size)
  claim @strain.is_true_of(@plant.tug)
  claim @hopes.all_distinct(hope => hope.relative)
  claim @unwatered is none or @hand?.is_pressed == true
  // The preview is never out of date.
  claim if @aim is some(shown) { shown.is_true_of(@plant.tug, @plant.things) }
  claim if @aim is some(shown) { @plant.tug.can_bite(shown.root) }
  // Once the mouse has been sent, nothing changes the roots but her bite. Until then they only
  // grow. Only `point` and `take_back` can call her off, and `point` never changes the roots.
  claim every pub method except [point, take_back] {
    match old @mouse.target() {
      some(root) => @plant.tug
        == if @mouse.is_busy() { old @plant.tug } else { old @plant.tug.after_bite(root) }
      none => @plant.tug.has_only_grown(old @plant.tug)
    }
  }
  claim every pub method except [point, nibble] {
    @mouse.target() is none or @mouse.target() == old @mouse.target()
  }
  claim every pub method except [point] { @primed is none or @primed == old @primed }
  claim every pub method {
    @hopes == old @hopes and identical(@plant.things, old @plant.things)
  }
  // A bite belongs to whoever sent the mouse, until it's taken back.
  claim @biters.size == @plant.tug.bites.size
  claim every pub method except [take_back] {
    @biters
      == if @plant.tug.bites.size > old @plant.tug.bites.size {
        old @biters + [old @sender]
      } else {
        old @biters
      }
  }
  claim every pub method except [point, nibble] { @sender == old @sender }
  // The picture keeps its strands until the revision changes.
  claim every pub method {
    @revision > old @revision
      or (@revision == old @revision
        and @plant.tug == old @plant.tug
        and @aim == old @aim
        and identical(@strain, old @strain))
  }

pub fn World.new(buried: [Kind], seed: Int) -> World {
  claim result.hopes == hopes.deal(result.plant.things, seed)
  claim result.biters.is_empty() and result.tool == :can
  claim identical(result.plant.things, things.bury(buried, seed))
  claim not result.is_won() and not result.mouse.is_busy()
  claim every root in result.plant.tug.roots.all { not root.is_bitten }

  var dice = Dice(seed)
  sprouted = seedling(things.bury(buried, seed), edit dice)
  var world = World {
    strain: Strain(sprouted),
    hopes: hopes.deal(sprouted.things, seed),
    plant: sprouted,
    cottage_x: things.cottage_x(seed),
    dice,
  }

  world.land.thread(world.plant)
  world
}

// A new telling, for the same window.
pub fn World.replanted(self, buried: [Kind], seed: Int) -> World {
  claim result.revision > @revision
  claim result.hopes == hopes.deal(result.plant.things, seed)
  claim result.biters.is_empty() and result.tool == :can
  claim identical(result.plant.things, things.bury(buried, seed))
  claim not result.is_won() and not result.mouse.is_busy()
  claim every root in result.plant.tug.roots.all { not root.is_bitten }

  World {
    ..World(buried, seed),
    camera: Camera { aspect: @camera.aspect },
    revision: @revision + 1,
  }
}

// It rained last night, so the tale opens with a few roots already grown.
fn seedling(take buried: List<Thing>, edit dice: Dice) -> Plant {
  claim identical(result.things, old buried)
  claim not result.tug.is_free() and every root in result.tug.roots.all { root.is_living }

  var sprouted = Plant(buried)
  for shower in 0..70 {
    spread = min(F32(shower) * 0.8 + 12, 24)
    if shower < 50 {
      for _ in 0..4 {
        sprouted.water(vec2(0, 28) + dice.in_circle(spread) * vec2(1, 0.65))
      }
    }

    sprouted.spurt(long_ago)
  }

  sprouted
}

pub fn World.is_won(self) -> Bool { @plant.tug.is_free() }

pub fn World.can_water(self) -> Bool { @tool == :can and not @is_won() }

pub fn World.can_take_back(self) -> Bool { not @plant.tug.bites.is_empty() }

// Whether every bite that hasn't been taken back is the reader's.
pub fn World.is_unaided(self) -> Bool { not @biters.has(:storyteller) }

// The bubbles, the tally, the words and the family's faces all go by this.
pub fn World.pleases(self, hope: Hope) -> Bool {
  spec has_come_up = any id, thing in @plant.things {
    thing.kind == hope.kind and @plant.tug.has_landed(id)
  }

  claim if @is_won() {
    result == if hope.is_dread { not has_come_up } else { has_come_up }
  }

  prove every id in 0..@plant.things.size {
    @plant.tug.has_landed(id) == (@is_won() and @plant.tug.roots.holds(id))
  } by {
    roots.comes_up_exactly_when_joined(@plant.tug.roots, id)
  }

  hope.is_met(@plant.tug.roots, @plant.things)
}

pub fn World.earns_rosette(self) -> Bool {
  @is_won()
    and @is_unaided()
    and @hopes.size == Relative.all.size
    and @hopes.all(hope => @pleases(hope))
}

pub fn World.choose(edit self, tool: Tool) {
  @point(none)
  @tool = tool
}

// The hand moves, presses or lets go, or is taken away if it's none. The mouse is sent as it lets
// go, and only to a root that it was previewing before it pressed.
pub fn World.point(edit self, hand: Hand?) {
  spec was_pressed = old @hand?.is_pressed == true
  spec stays = hand is some(held) and held.at == old @hand?.at
  spec is_click = (old @tool) == :mouse and was_pressed and hand?.is_pressed == false

  // Only the start of a press primes a root, and only if the hand was there already.
  claim if stays and hand?.is_pressed == true {
    @primed == if was_pressed { old @primed } else { old @aim?.root }
  } else {
    @primed is none
  }

  // A click sends her to the primed root, if that's still previewed. Any other calls her off.
  claim if is_click {
    @mouse.target() == if stays and old @primed == old @aim?.root { old @primed } else { none }
  } else {
    @mouse.target() == old @mouse.target()
  }

  claim identical(@plant, old @plant) and @biters == old @biters
  claim was_pressed or identical(@water, old @water)
  claim @sender == if is_click and @mouse.is_busy() { :reader } else { old @sender }

  // A hand that stays where it is keeps its preview, through a press and a release.
  claim if stays and old @aim is not none { @aim == old @aim }

  if hand?.is_pressed != true { @pour_unwatered() }

  (before, primed) = (replace(edit @hand, hand), @primed.take())
  now = hand else return @aim_at(none)
  (was_down, is_still) = (before?.is_pressed == true, before?.at == now.at)
  match (was_down, now.is_pressed) {
    (false, false) => {}
    (false, true) => @begin_press(now.at, is_still)
    (true, true) => if is_still { @primed = primed }
    (true, false) => @let_go(if is_still { primed } else { none })
  }

  if @is_won() {
    @flight.comb(now.at, now.at - (before?.at else now.at))
  } else if not is_still or (now.is_pressed and @aim is none) {
    // Aiming afresh under a still hand would let each heave slide another root under it.
    @aim_near(now.at)
  }
}

fn World.begin_press(edit self, at: Vec2, is_still: Bool) {
  proved require @hand?.is_pressed == true

  if @can_water() { @unwatered = at }
  if is_still { @primed = @aim?.root }
}

fn World.let_go(edit self, primed: RootId?) {
  if @tool != :mouse { return }
  if primed is some(root) and root == @aim?.root {
    @nibble(root, :reader)
  } else {
    @mouse.call_off()
  }
}

// The mouse comes to the hand, and previews the nearest strand.
fn World.aim_near(edit self, at: Vec2) {
  if @tool != :mouse { return }
  @mouse.call(@land.rest_of(at))
  @aim_at(aim.root_near(at, @plant, @strain, @land))
}

// The can pours at each step. A press that's over before the next one pours as it ends.
fn World.pour_unwatered(edit self) {
  if @unwatered.take() is some(at) { @pour(at) }
}

// Pours one step's worth of water, if the can is in use.
pub fn World.pour(edit self, at: Vec2) {
  claim @primed == old @primed

  if not @can_water() { return }
  for _ in 0..2 { @water.pour(@land.rest_of(at), edit @dice) }
  @unwatered = none
}

pub fn World.aim_at(edit self, root: RootId?) {
  claim @aim?.root == if root is some(id) and @plant.tug.can_bite(id) { root } else { none }

  if root == @aim?.root { return }
  @aim = aim.foretell(@plant, root)
  @revision += 1
}

pub fn World.nibble(edit self, root: RootId, sender: Player) {
  claim @mouse.target() == root and @sender == sender

  @sender = sender
  @mouse.send(root, @land.rest_of(@strain.place_of(root, @plant, @land)))
}

// Mends the latest bite. One that the mouse is on her way to is called off, since it might no
// longer do what its preview said.
pub fn World.take_back(edit self) {
  claim @plant.tug == old @plant.tug.after_taking_back() and not @is_won()
  claim if old @can_take_back() {
    @biters == (old @biters)[..old @biters.size - 1]
      and @tool == (if old @is_won() { :mouse } else { old @tool })
      and not @mouse.is_busy()
      and @aim is none
  } else {
    identical(self, old self)
  }

  if not @can_take_back() { return }

  @choose(if @is_won() { :mouse } else { @tool })
  if @is_won() {
    (@flight, @mouse, @camera) = (Flight(), Mouse(), Camera { aspect: @camera.aspect })
  }

  @mouse.call_off()
  @plant.take_back()
  _ = @biters.pop()
  @harvest = []
  @strain.update(@plant)
  @strain.calm()
  @follow_the_roots()
}

pub fn World.step(edit self) {
  claim @tool == old @tool and identical(@hand, old @hand)

  @steps += 1
  @time = F32(@steps) * step_seconds
  @family.step(@time, @task())
  @land.step(@family.effort, step_seconds)
  @water_the_plot()
  if @steps % steps_per_spurt == 0 { @grow() }
  if @mouse.step(step_seconds) is some(root) { @bite(root) }
  if @is_won() {
    @flight.step(step_seconds)
    @mouse.climb_out()
    @camera.rise_to(smoothstep(-0.4, 1.9, @flight.age))
  }
}

fn World.task(self) -> Task {
  if @flight.age > 0 { return :let_go }
  if @tool == :mouse or @mouse.is_busy() or @is_won() { :haul } else { :wait }
}

fn World.water_the_plot(edit self) {
  is_pouring = @can_water() and @hand?.is_pressed == true
  @can_tilt = mix(@can_tilt, if is_pouring { 1 } else { 0 }, 0.2)
  if is_pouring and @hand is some(hand) { @pour(hand.at) }
  for place in @water.step(@plant.things, step_seconds) { @plant.water(place) }
}

// The roots hold still while the mouse is on her way to a bite. Otherwise they could take a fresh
// grip, and the bite wouldn't do what the reader was told.
fn World.grow(edit self) {
  if @mouse.is_busy() { return }

  before = @plant.joints.size
  @plant.spurt(@time)
  if @plant.joints.size == before { return }

  @aim = aim.foretell(@plant, @aim?.root)
  @strain.update(@plant)
  @follow_the_roots()
}

fn World.bite(edit self, root: RootId) {
  @land.recoil(@mouse.at, 10 + @strain.tautness[root] * 25)
  @plant.bite(root)
  if @plant.tug.bites.size > @biters.size { @biters.push(@sender) }
  @harvest = @plant.tug.harvest(@plant.things.size)
  @aim = aim.foretell(@plant, @aim?.root)
  @strain.update(@plant)
  @strain.pluck(@plant, root, @time)
  @follow_the_roots()
}

// Has the land and the picture follow a change in the roots.
fn World.follow_the_roots(edit self) {
  @land.thread(@plant)
  @revision += 1
}
