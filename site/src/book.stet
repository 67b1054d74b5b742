// The book holds one telling after another, and carries out what the reader asks for.
import shading { Vec2 }
import ./camera { Pinch }
import ./story
import ./storyteller { Storyteller }
import ./things { Kind }
import ./world { Hand, Tool, World, step_seconds }

// `at` runs from (0, 0) to (1, 1) across the picture.
pub data Pointer { at: Vec2, is_pressed: Bool }

pub type Order =
  | point(Pointer?)
  | choose(Tool)
  | plant_another
  | zoom(Pinch)
  | watch(Bool)
  | reseed(u32)
  | bury(Kind, Bool)

// What the page shows beside the picture.
pub data Report {
  caption: Text = "",
  tally: Text = "",
  percent_loosened: Int = 0,
  tool: Tool = :can,
  is_won: Bool = false,
  seed: u32 = 1,
  buried: List<Kind> = [],
  is_watching: Bool = false,
}

// `unspent` is time that has passed, but was too little for another step. `blankness` fades from 1
// to 0 as a new page is turned. `pointed_at` is where the reader's pointer last was in the picture.
pub type Book {
  pub readonly world: World,
  seed: u32,
  buried: List<Kind>,
  teller: Storyteller?,
  pointed_at: Vec2? = none,
  pub readonly blankness: F32 = 0,
  unspent: F64 = step_seconds / 4,
}

// The book tells itself until the reader takes a hand.
pub fn Book.new() -> Book {
  first = World(things.usual, 1)
  Book { teller: Storyteller(first, 1), world: first, seed: 1, buried: things.usual }
}

pub fn Book.obey(edit self, order: Order) {
  match order {
    :point(pointer) => @point(pointer)
    :choose(tool) => {
      @teller = none
      @world.choose(tool)
    }
    :zoom(pinch) => @world.camera.follow(pinch)
    :watch(is_on) => @watch(is_on)
    :plant_another => @plant(@seed +% 1)
    :reseed(seed) => @plant(seed)
    :bury(kind, is_wanted) => {
      @buried.retain(other => other != kind)
      if is_wanted { @buried.push(kind) }
      @plant(@seed)
    }
  }
}

fn Book.point(edit self, pointer: Pointer?) {
  if pointer?.is_pressed == true { @teller = none }
  if @teller is not none { return }
  hand = pointer.map(it => Hand { at: @place_under(it.at), is_pressed: it.is_pressed })
  @pointed_at = pointer?.at
  @world.point(hand)
}

// A pointer that's resting on a preview keeps its place in the world when the view changes, or else
// its click would take a new aim.
fn Book.place_under(self, at: Vec2) -> Vec2 {
  if at == @pointed_at and @world.aim is not none and @world.hand is some(hand) { return hand.at }
  @world.camera.to_world(at)
}

fn Book.plant(edit self, seed: u32) {
  @seed = seed
  if @world.is_won() { @blankness = 1 }
  @world = @world.replanted(@buried, seed)
  @watch(@teller is not none)
}

fn Book.watch(edit self, is_on: Bool) {
  @teller = if is_on { Storyteller(@world, @seed) } else { none }
  @world.point(none)
}

// `aspect` is the picture's width over its height.
pub fn Book.resize(edit self, aspect: F32) { @world.camera.aspect = aspect }

pub fn Book.pass_time(edit self, seconds: F64) {
  @unspent += seconds
  @blankness = max(@blankness - F32(seconds), 0)
  while @unspent >= step_seconds {
    if edit @teller is some(teller) { teller.step(edit @world) }
    @world.step()
    @unspent -= step_seconds
  }

  if @teller is not none and storyteller.has_finished(@world) { @obey(:plant_another) }
}

pub fn Book.report(self) -> Report {
  Report {
    caption: story.caption(@world),
    tally: story.tally(@world),
    percent_loosened: story.percent_loosened(@world.plant.tug),
    tool: @world.tool,
    is_won: @world.is_won(),
    seed: @seed,
    buried: @buried,
    is_watching: @teller is not none,
  }
}
