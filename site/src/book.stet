// The book holds one telling after another, and carries out what the reader asks for.
import shading { Vec2, vec2 }
import ./camera { Pinch }
import ./choices { Choices }
import ./hopes
import ./pointer { Pointer, Trail, Withdrawal }
import ./story
import ./storyteller { Storyteller }
import ./things { Kind }
import ./world { Hand, Tool, World, step_seconds }

part presses

// The first three come from the pointer, and presses.stet explains them.
pub type Order =
  | point(Pointer)
  | hold_back(Vec2)
  | withdraw(Withdrawal)
  | choose(Tool)
  | take_back
  | try_again
  | plant_another
  | zoom(Pinch)
  | watch(Bool)
  | reseed(u32)
  | bury(List<Kind>)
  | relabel(Text)
  | recall(List<u32>)

// What the page shows beside the picture. `is_pointing` says that a mouse or the keys have a
// preview.
pub data Report {
  caption: Text = "",
  tally: Text = "",
  thoughts: List<Text> = [],
  percent_loosened: Int = 0,
  tool: Tool = :can,
  is_won: Bool = false,
  can_water: Bool = true,
  can_take_back: Bool = false,
  seed: u32 = 1,
  is_watching: Bool = false,
  is_awaiting_tap: Bool = false,
  is_pointing: Bool = false,
  rosette_count: Int = 0,
  has_rosette: Bool = false,
  earns_rosette: Bool = false,
}

// `rosettes` has the seeds that have won one, and `is_rosette_new` says that this very ending won
// its seed's. `trail` and `held_finger` belong to presses.stet. `size` is the picture's, in CSS
// pixels. `blankness` fades from 1 to 0 as a new page is turned. `unspent` is time that has passed,
// but was too little for another step.
pub type Book {
  pub readonly world: World,
  seed: u32,
  buried: List<Kind>,
  parcel_label: Text,
  teller: Storyteller?,
  rosettes: Set<u32> = Set(),
  is_rosette_new: Bool = false,
  trail: Trail = Trail(),
  held_finger: HeldFinger? = none,
  size: Vec2 = vec2(864, 432),
  pub readonly blankness: F32 = 0,
  unspent: F64 = step_seconds / 4,
}
  // A reload needs only the list and the seed to bury the same things in the same places.
  claim identical(@world.plant.things, things.bury(@buried, @seed))
  claim @world.hopes == hopes.deal(@world.plant.things, @seed)
  // No rosette is ever taken away.
  claim every method {
    every seed in old @rosettes { @rosettes.has(seed) }
  }

// The book tells itself until the reader takes a hand.
pub fn Book.new(chosen: Choices = choices.defaults) -> Book {
  claim result.seed == chosen.seed and result.buried == chosen.buried()
  claim result.teller is not none

  (buried, seed) = (chosen.buried(), chosen.seed)
  first = World(buried, seed)
  Book { teller: Storyteller(seed), world: first, seed, buried, parcel_label: chosen.parcel_label }
}

pub fn Book.obey(edit self, order: Order) {
  claim every seed in @rosettes {
    old @rosettes.has(seed) or (order is :recall(seeds) and seeds.has(seed))
  }

  claim if order is :relabel(_) {
    identical(@world, old @world) and identical(@teller, old @teller)
  }

  claim if order is :try_again {
    @seed == old @seed
      and @buried == old @buried
      and @teller is none
      and @world.tool == :can
      and every root in @world.plant.tug.roots.all { not root.is_bitten }
  }

  claim if order is :take_back {
    @seed == old @seed
      and @world.plant.tug == old @world.plant.tug.after_taking_back()
      and (@teller is none or not old @world.can_take_back())
  }

  // A fresh tale has no bite to take back.
  claim if order is :try_again | :plant_another | :reseed(_) | :bury(_) {
    not @world.can_take_back()
  }

  // Until a finger is known to be a press, it can't pour, send the mouse or stop the storyteller.
  claim if order is :hold_back(_) | :withdraw(:began_a_pinch) {
    identical(@teller, old @teller) and is_undisturbed(@world, old @world)
  }

  match order {
    :point(now) => @follow(now)
    :hold_back(at) => @hold_back(at)
    :withdraw(cause) => @withdraw(cause)
    :choose(tool) => {
      @confirm_held_finger()  // Its water is poured before the can is put down.
      @teller = none
      @world.choose(tool)
    }
    :zoom(pinch) => @world.camera.follow(pinch)
    :watch(is_on) => @watch(is_on)
    :take_back => if @world.can_take_back() {
      (@teller, @is_rosette_new) = (none, false)
      @world.take_back()
    }
    :try_again => {
      @teller = none
      @plant(@buried, @seed)
    }
    :plant_another => @plant(@buried, @seed +% 1)
    :reseed(seed) => @plant(@buried, seed)
    :bury(kinds) => @plant(kinds, @seed)
    :relabel(words) => @parcel_label = words
    // These seeds won their rosettes on an earlier visit, or in another tab.
    :recall(seeds) => for seed in seeds { @rosettes.add(seed) }
  }
}

fn Book.plant(edit self, take buried: List<Kind>, seed: u32) {
  (@buried, @seed, @is_rosette_new) = (buried, seed, false)
  if @world.is_won() { @blankness = 1 }
  @world = @world.replanted(@buried, seed)
  @watch(@teller is not none)
}

fn Book.watch(edit self, is_on: Bool) {
  @teller = if is_on { Storyteller(@seed) } else { none }
  @world.point(none)
}

pub fn Book.resize(edit self, size: Vec2) {
  @size = size
  @world.camera.aspect = size.x / size.y
}

pub fn Book.pass_time(edit self, seconds: F64, is_panel_open: Bool = false) {
  // The storyteller may finish a tale while the panel is open, but doesn't turn the page.
  claim if is_panel_open {
    @seed == old @seed and identical(@world.plant.things, old @world.plant.things)
  }

  claim every seed in @rosettes { old @rosettes.has(seed) or seed == old @seed }
  claim if @seed == old @seed {
    @rosettes.has(@seed) == (old @rosettes.has(@seed) or @world.earns_rosette())
  }

  @unspent += seconds
  @blankness = max(@blankness - F32(seconds), 0)
  while @unspent >= step_seconds {
    if edit @teller is some(teller) { teller.step(edit @world) }
    if edit @held_finger is some(finger) { finger.note_step() }
    @world.step()
    @unspent -= step_seconds
  }

  @award_rosette()
  if is_panel_open { return }
  if @teller is not none and storyteller.has_finished(@world) { @obey(:plant_another) }
}

fn Book.award_rosette(edit self) {
  spec tale = old @world
  spec is_deserved = tale.is_won()
    and tale.biters.all(biter => biter == :reader)
    and tale.hopes.size == 7
    and every hope in tale.hopes { tale.pleases(hope) }
  claim every seed: u32 {
    @rosettes.has(seed) == (old @rosettes.has(seed) or (seed == @seed and is_deserved))
  }

  if @rosettes.has(@seed) or not @world.earns_rosette() { return }
  @rosettes.add(@seed)
  @is_rosette_new = true
}

pub fn Book.report(self) -> Report {
  earns_rosette = @world.earns_rosette()
  Report {
    caption: story.caption(@world, parcel: @parcel_label)
      + story.praise(earns_rosette, @is_rosette_new),
    tally: story.tally(@world),
    thoughts: @world.hopes.map(hope => story.thought(@world, hope, @parcel_label)),
    percent_loosened: story.percent_loosened(@world.plant.tug),
    tool: @world.tool,
    is_won: @world.is_won(),
    can_water: @world.can_water(),
    can_take_back: @world.can_take_back(),
    seed: @seed,
    is_watching: @teller is not none,
    is_awaiting_tap: @has_tapped_preview() and not @world.mouse.is_busy(),
    is_pointing: @has_pointed_preview(),
    rosette_count: @rosettes.size,
    has_rosette: @rosettes.has(@seed),
    earns_rosette,
  }
}
