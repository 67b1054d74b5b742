import ./art/haul
import ./art/pits
import ./dice { Dice }
import ./playing
import ./pointer { Device }
import ./roots { Root }
import ./tug { Tug }

test "left alone, the book tells one tale and starts another" {
  var book = Book()
  for _ in 0..110 {  // A telling takes about 80 seconds.
    book.obey(:point(Pointer { at: vec2(0.5, 0.5), is_pressed: false }))
    book.pass_time(1)
  }

  expect book.seed == 2 and book.report().is_watching and not book.report().is_won
}

test "the storyteller finishes a tale under the open panel, and goes on once it closes" {
  var book = Book()
  book.pass_time(60)
  book.pass_time(60, is_panel_open: true)
  expect book.seed == 1 and storyteller.has_finished(book.world)

  entered: u32? = each(none, 73)
  if entered is some(seed) { book.obey(:reseed(seed)) }
  book.pass_time(1)
  expect book.seed == (entered else 2) and book.report().is_watching and not book.report().is_won
}

test "a press takes the tale over, and it can be handed back" {
  var book = Book()
  book.obey(:point(Pointer { at: vec2(0.5, 0.5), is_pressed: true }))
  book.obey(:point(none))
  book.pass_time(100)
  expect book.world.plant.joints.size < 700 and book.report().tool == :can

  book.obey(:choose(:mouse))
  book.obey(:watch(true))
  for _ in 0..60 { book.pass_time(1) }
  expect book.seed == 2
}

test "letting go bites the root that was previewed, even if the view has changed since the press" {
  var book = Book()
  at = vec2(0.45, 0.62)
  book.obey(:choose(:mouse))
  book.obey(:point(Pointer { at, is_pressed: false }))
  book.obey(:point(Pointer { at, is_pressed: true }))
  previewed = book.world.aim?.root else panic("nothing was aimed at")
  book.pass_time(1)
  each(book.obey(:zoom(Pinch { from: at, to: at, scale: 1.3 })), book.resize(vec2(432, 432)))
  book.obey(:point(Pointer { at, is_pressed: false }))
  book.pass_time(4)
  expect book.world.plant.tug.roots.all.find_where(root => root.is_bitten) == previewed
}

test "a reader who zooms in on a preview, and then clicks, bites the root that was previewed" {
  var book = Book()
  at = vec2(0.45, 0.62)
  book.obey(:choose(:mouse))
  book.obey(:point(Pointer { at, is_pressed: false }))
  previewed = book.world.aim?.root else panic("nothing was aimed at")
  book.pass_time(1)
  for _ in 0..3 { book.obey(:zoom(Pinch { from: at, to: at, scale: 1.3 })) }
  book.obey(:point(Pointer { at, is_pressed: true }))
  book.obey(:point(Pointer { at, is_pressed: false }))
  book.pass_time(4)
  expect book.world.plant.tug.roots.all.find_where(root => root.is_bitten) == previewed
}

// What can happen while the pointer stays where it is on the screen.
type Meanwhile = heave(u8) | zoom(u8) | resize(u8) | press

test "until the pointer moves, a click sends the mouse to the root that was first previewed" (
  seed: u32,
  events: List<Meanwhile>,
) {
  set_time_limit(2m)
  var book = Book(), dice = Dice(seed), at = Vec2.zero()
  book.obey(:choose(:mouse))
  while book.world.aim is none {
    at = vec2(0.5, 0.7) + dice.in_circle(0.15)
    book.obey(:point(Pointer { at, is_pressed: false }))
  }

  previewed = book.world.aim?.root
  for event in events + [:press] {
    match event {
      :heave(length) => book.pass_time(F64(length) / 255)
      :zoom(turn) => book.obey(:zoom(Pinch { from: at, to: at, scale: 0.5 + F32(turn) / 128 }))
      :resize(width) => book.resize(vec2(0.5 + F32(width) / 100, 1) * 432)
      :press => book.obey(:point(Pointer { at, is_pressed: true }))
    }
  }

  book.obey(:point(Pointer { at, is_pressed: false }))
  expect book.world.mouse.target() == previewed
}

fn random_order(edit dice: Dice) -> Order {
  // A pointer that's held down is still followed outside the picture.
  at = vec2(dice.between(-0.1, 1.1), dice.between(-0.1, 1.1))
  if dice.chance(0.06) {
    return :choose(if dice.chance(0.5) { :can } else { :mouse })
  }

  if dice.chance(0.03) { return :watch(true) }
  if dice.chance(0.03) { return :point(none) }
  if dice.chance(0.03) {
    return :zoom(Pinch { from: at, to: at, scale: dice.between(0.3, 1.5) })
  }

  :point(Pointer { at, is_pressed: dice.chance(0.5) })
}

// It takes a press and a release where the pointer already is to bite, so those come together.
fn act_at_random(edit book: Book, edit dice: Dice) {
  order = random_order(edit dice)
  book.obey(order)
  if order is :point(some(resting)) and not resting.is_pressed and dice.chance(0.5) {
    book.obey(:point(Pointer { ..resting, is_pressed: true }))
    book.obey(order)
  }
}

fn is_joined(all: [Root], id: Size) -> Bool {
  not all[id].is_bitten and (id == 0 or is_joined(all, all[id].parent))
}

test "whatever a reader does, just the things that an unbroken strand touches come up" {
  set_time_limit(4m)
  seed = each(1..=12)
  var book = Book(), dice = Dice(seed)
  book.obey(:reseed(u32(seed)))
  while not book.report().is_won and book.world.time < 1500 {
    expect book.world.harvest.is_empty()
    act_at_random(edit book, edit dice)
    book.pass_time(dice.between(0, 2))
  }

  expect book.report().is_won
  grown = book.world.plant
  for index, thing in grown.things {
    touching = List
      .filled_by(grown.joints.size, id => id)
      .filter(id => thing.distance(grown.joints[id].at) < 0.6)
    expect book.world.harvest.has(index) == touching.any(id => is_joined(grown.tug.roots.all, id))
  }
}

test "whatever a reader does, each bite comes soon and leaves the roots as its preview showed" {
  set_time_limit(4m)
  seed = each(13..=18)
  var book = Book(), dice = Dice(seed), promised: Tug? = none, deadline: F32 = 0, bites = 0
  book.obey(:reseed(u32(seed)))
  while not book.world.is_won() and book.world.time < 1200 {
    target = book.world.mouse.target()
    if dice.chance(0.03) {
      act_at_random(edit book, edit dice)
      if book.world.mouse.target() != target {
        (promised, deadline) = (book.world.aim?.after, book.world.time + 8)
      }

      continue
    }

    book.pass_time(step_seconds)
    match (target, book.world.mouse.target()) {
      // The storyteller aims and sends her in the same step.
      (none, some(_)) => (promised, deadline) = (book.world.aim?.after, book.world.time + 8)
      (some(_), some(_)) => expect book.world.time < deadline
      (some(_), none) => {
        expect promised == book.world.plant.tug
        bites += 1
      }
      (none, none) => {}
    }
  }

  expect book.world.is_won()
    and bites == book.world.plant.tug.roots.all.count(root => root.is_bitten)
}

// The picture is 864 by 432 pixels, and these places are in those.
const on_tail: Vec2 = vec2(432, 236)
const by_cellar: Vec2 = vec2(200, 310)
const bare_soil: Vec2 = vec2(860, 428)

fn point(edit book: Book, pixels: Vec2, is_pressed: Bool = false, device: Device = :mouse) {
  book.obey(:point(Pointer { at: pixels / vec2(864, 432), is_pressed, device }))
}

fn click(edit book: Book, pixels: Vec2) {
  point(edit book, pixels, is_pressed: true)
  point(edit book, pixels)
}

fn tap(edit book: Book, pixels: Vec2) {
  point(edit book, pixels, is_pressed: true, device: :finger)
  point(edit book, pixels, device: :finger)
  book.obey(:leave)
}

// Waits 10 seconds, and returns the roots that were bitten meanwhile.
fn wait_for_bites(edit book: Book) -> List<Int> {
  before = copy book.world.plant.tug.roots.all
  book.pass_time(10)
  all = book.world.plant.tug.roots.all
  List
    .filled_by(all.size, id => id)
    .filter(id => all[id].is_bitten and before.get(id)?.is_bitten != true)
}

// The reader has watched for 40 seconds, and now the family is hauling.
fn full_grown() -> Book {
  var book = Book()
  book.pass_time(40)
  book.obey(:choose(:mouse))
  book.pass_time(2)
  book
}

test "a tap on the tail only aims, and a second within a fingertip bites that very root" {
  var book = full_grown()
  tap(edit book, on_tail)
  expect wait_for_bites(edit book) == [] and book.report().is_awaiting_tap
  expect book.report().tally.ends_with("holding 14 of 14 treasures, pleasing 5 of 7")
  expect book.report().caption.starts_with(
    "This bite will be enough! It would please Grandmother and Baby, and disappoint Grandfather, Uncle, Aunt, Sister and Brother. It lets go of the cellar, "
  )

  tap(edit book, on_tail + each(vec2(5, 0), vec2(0, 20)))
  expect not book.report().is_awaiting_tap
  expect wait_for_bites(edit book) == [roots.tail]
  expect book.report().caption
    == "And up came the turnip, with nothing at all! Grandmother and Baby got their hope, but Grandfather, Uncle, Aunt, Sister and Brother didn't."
}

test "a tap farther off aims afresh, or clears the preview on bare soil" {
  var book = full_grown()
  tap(edit book, on_tail)
  tap(edit book, each(by_cellar, on_tail + vec2(0, 25)))
  expect wait_for_bites(edit book) == [] and book.report().is_awaiting_tap
  expect book.world.aim is some(aim) and aim.root != roots.tail

  tap(edit book, bare_soil)
  expect book.world.aim is none and not book.report().is_awaiting_tap

  tap(edit book, on_tail)
  expect wait_for_bites(edit book) == [] and book.world.aim?.root == roots.tail
}

test "a finger's first tap only aims, even just where the mouse is pointing" {
  var book = full_grown()
  point(edit book, on_tail)
  expect not book.report().is_awaiting_tap
  tap(edit book, on_tail)
  expect wait_for_bites(edit book) == [] and book.report().is_awaiting_tap
}

test "only a finger's preview stays when the pointer leaves, and the roots grow on under it" {
  var book = Book()
  point(edit book, by_cellar, is_pressed: true, device: :finger)  // This takes over, and pours.
  book.pass_time(1)
  point(edit book, by_cellar, device: :finger)
  book.obey(:leave)
  expect book.world.hand is none

  book.obey(:choose(:mouse))
  point(edit book, vec2(432, 280))
  expect book.world.aim is not none
  book.obey(:leave)
  expect book.world.aim is none

  tap(edit book, vec2(432, 280))
  grown = book.world.plant.joints.size
  book.pass_time(2)
  expect book.world.aim is not none and book.world.plant.joints.size > grown
}

test "a click that wobbles bites the root that was previewed" {
  var book = full_grown()
  point(edit book, by_cellar)
  previewed = book.world.aim?.root else panic("nothing was aimed at")
  wobbled = by_cellar + each(vec2(2, 0), vec2(0, -3))
  point(edit book, by_cellar, is_pressed: true)
  click(edit book, wobbled)
  expect wait_for_bites(edit book) == [previewed]
}

test "a press that slides to another strand only aims there" {
  var book = full_grown()
  point(edit book, by_cellar)
  point(edit book, by_cellar, is_pressed: true)
  click(edit book, on_tail)
  expect wait_for_bites(edit book) == [] and book.world.aim?.root == roots.tail
}

test "the click that takes over calls off the storyteller's bite, and only aims" {
  var book = Book()
  while not book.world.mouse.is_busy() { book.pass_time(step_seconds) }
  point(edit book, on_tail)
  click(edit book, on_tail)
  expect not book.report().is_watching
  expect wait_for_bites(edit book) == [] and book.world.aim?.root == roots.tail

  click(edit book, on_tail)
  expect wait_for_bites(edit book) == [roots.tail]
}

// How far the pointer goes, in pixels.
table Shift | pixels: F32 {
  still     | 0.0
  wobble    | 3.0
  far       | 30.0
}

type Prelude = nothing | point | leave | watch

// A press comes down `landing` away from where the pointer was, and then goes `drift` farther.
data Press {
  device: Device,
  prelude: Prelude,
  landing: Shift,
  drift: Shift,
  comes_back: Bool,
  is_long: Bool,
}

// This heads for the middle of the roots, so that most presses are on a strand.
fn shifted(from: Vec2, shift: Shift, edit dice: Dice) -> Vec2 {
  from + (vec2(432, 300) + dice.in_circle(50) - from).normalize_or_zero() * shift.pixels
}

test "a press bites just if it stays on the reader's own preview, and any other calls her off" (
  seed: u32,
  presses: [Press; 12],
) {
  set_time_limit(4m)
  var book = Book(), dice = Dice(seed), at = on_tail, was_finger = false
  book.obey(:choose(:mouse))
  for press in presses {
    match press.prelude {
      :nothing => {}
      :point => {
        point(edit book, at)
        was_finger = false
      }
      :leave => book.obey(:leave)
      :watch => {
        book.obey(:watch(true))
        book.pass_time(1.6)  // By now the storyteller has sent the mouse.
      }
    }

    called_up = if book.report().is_watching { none } else { book.world.aim?.root }
    down = shifted(at, press.landing, edit dice)
    point(edit book, down, is_pressed: true, device: press.device)
    if press.is_long { book.pass_time(1.2) }
    is_still_there = called_up is some(root) and book.world.plant.tug.can_bite(root)
    at = shifted(down, press.drift, edit dice)
    point(edit book, at, is_pressed: true, device: press.device)
    if press.comes_back { at = down }
    point(edit book, at, is_pressed: true, device: press.device)
    point(edit book, at, device: press.device)

    // An arrow key never wobbles.
    has_stayed = [press.landing, press.drift].all(
      shift => shift == :still or (shift == :wobble and press.device != :keys)
    )
    is_first_tap = press.device == :finger and not was_finger
    should_bite = is_still_there and has_stayed and not is_first_tap
    expect book.world.mouse.target() == if should_bite { called_up } else { none }
    was_finger = press.device == :finger
  }
}

test "the story calls the parcel by its word, and another word restarts nothing" {
  var book = Book(chosen: Choices { ..choices.defaults, ticked: [:cellar], parcel_label: "cake" })
  for kind in [Kind.cellar, :parcel] { playing.water(edit book.world, kind) }
  playing.aim(edit book.world, roots.tail)
  expect book.report().caption
    == "This bite will be enough! It would disappoint Aunt and Baby. It lets go of the cellar and the cake."

  grown = copy book.world.plant.tug
  book.obey(:relabel("pie"))
  expect book.world.plant.tug == grown
  playing.land_all(edit book.world)
  expect book.report().caption
    == "And up came the turnip, with the cellar and the pie! Aunt and Baby got their hope."
}

test "trying again brings back the seedling and its hopes, in the reader's hands" {
  var book = Book()
  first = copy book.world
  match each(0, 1, 2) {
    0 => book.pass_time(5)
    1 => while not book.world.mouse.is_busy() { book.pass_time(0.5) }
    else => {
      book.obey(:choose(:mouse))
      playing.bite(edit book.world, roots.tail)
    }
  }

  book.obey(:try_again)
  expect book.world.plant == first.plant and book.world.hopes == first.hopes
  expect wait_for_bites(edit book) == []
  expect book.seed == 1 and book.report().tool == :can and not book.report().is_watching
}

// The reader plays the rest of the tale, and pleases everyone.
fn triumph(edit book: Book) {
  book.obey(:watch(false))
  playing.please_all(edit book.world)
  playing.land_all(edit book.world)
  book.pass_time(1)
  expect book.report().tally
    .ends_with("pleasing {book.world.hopes.size} of {book.world.hopes.size}")
}

fn rosettes_of(book: Book) -> (Int, Bool) {
  (book.report().rosette_count, book.report().has_rosette)
}

test "a seed wins one rosette, whatever's buried, and no later tale takes it away" {
  set_time_limit(4m)
  var book = Book()
  expect rosettes_of(book) == (0, false)
  triumph(edit book)
  expect rosettes_of(book) == (1, true)
  expect book.report().caption.ends_with("Brother and Baby got their hope. That wins a rosette!")

  for order in [Order.try_again, :bury(things.usual.filter(kind => kind != :stone))] {
    book.obey(order)
    triumph(edit book)
    expect rosettes_of(book) == (1, true)
    expect book.report().caption.ends_with("got their hope. This seed has its rosette already.")
  }

  book.obey(:try_again)
  playing.bite(edit book.world, roots.tail)
  book.pass_time(1)
  expect rosettes_of(book) == (1, true) and book.report().caption.ends_with("didn't.")

  book.obey(:plant_another)
  expect rosettes_of(book) == (1, false)
  triumph(edit book)
  expect rosettes_of(book) == (2, true)
}

test "pleasing everyone wins nothing until the turnip is out, or if only six have a hope" {
  var book = Book()
  book.obey(:watch(false))
  playing.please_all(edit book.world)
  book.pass_time(1)
  expect book.report().tally.ends_with("pleasing 7 of 7") and rosettes_of(book) == (0, false)

  book.obey(:bury([:cellar, :tusk, :bear, :piano, :boot, :crown, :stone]))
  triumph(edit book)
  expect book.report().tally.ends_with("pleasing 6 of 6") and rosettes_of(book) == (0, false)
}

test "the storyteller wins no rosette by pleasing all seven" {
  var book = Book()
  while not book.world.is_won() { book.pass_time(1) }
  expect book.report().caption.ends_with("Brother and Baby got their hope.")
  book.obey(:watch(false))
  book.pass_time(1)
  expect book.report().tally.ends_with("pleasing 7 of 7") and rosettes_of(book) == (0, false)
}

type Handover = after_watering | calling_her_off | with_her_on_the_way | after_a_bite

test "the storyteller may water, but one bite of hers forfeits the rosette" {
  set_time_limit(4m)
  handover: Handover = each(:after_watering, :calling_her_off, :with_her_on_the_way, :after_a_bite)
  var book = Book()
  book.obey(:reseed(9))
  while book.world.tool == :can { book.pass_time(step_seconds) }
  while handover != :after_watering and not book.world.mouse.is_busy() {
    book.pass_time(step_seconds)
  }

  while handover == :after_a_bite and book.world.mouse.is_busy() { book.pass_time(step_seconds) }
  if handover == :calling_her_off { click(edit book, bare_soil) } else { book.obey(:watch(false)) }
  book.pass_time(10)
  bites = book.world.plant.tug.roots.all.count(root => root.is_bitten)
  expect bites == if handover is :after_watering | :calling_her_off { 0 } else { 1 }

  triumph(edit book)
  expect book.report().rosette_count == 1 - bites
}

test "a click's bite is the reader's, even if the storyteller takes over before it's made" {
  var book = Book()
  book.obey(:choose(:mouse))
  point(edit book, on_tail)
  click(edit book, on_tail)
  book.obey(:watch(true))
  expect wait_for_bites(edit book) == [roots.tail] and book.world.is_unaided()
}

test "a careless last bite can be taken back, and the tale still wins its rosette" {
  var book = Book()
  book.obey(:watch(false))
  playing.please_all(edit book.world)
  all = copy book.world.plant.tug.roots.all
  careless = List.filled_by(all.size, id => id).last_where(id => {
    if book.world.strain.tautness[id] < 1 { return false }
    after = book.world.plant.tug.after_bite(id).roots
    book.world.hopes.count(hope => hope.is_met(after, book.world.plant.things)) == 6
  })

  playing.bite(edit book.world, careless else panic("no bite disappoints just one"))
  book.pass_time(5)
  expect book.report().is_won and book.report().tally.ends_with("pleasing 6 of 7")
  expect rosettes_of(book) == (0, false)

  book.obey(:take_back)
  triumph(edit book)
  expect rosettes_of(book) == (1, true) and book.report().caption.ends_with("That wins a rosette!")

  // Taking back the winning bite leaves the rosette won.
  book.obey(:take_back)
  book.pass_time(1)
  expect not book.report().is_won and rosettes_of(book) == (1, true)
  triumph(edit book)
  expect rosettes_of(book) == (1, true) and book.report().caption.ends_with("its rosette already.")
}

test "taking back the storyteller's last bite stops her, and leaves her others bitten" {
  var book = Book()
  while book.world.flight.age < 4 { book.pass_time(1) }
  expect pits.cave_in(book.world).mouth > 9
  bites = copy book.world.plant.tug.bites
  expect bites.size >= 4

  book.obey(:take_back)
  expect not book.report().is_watching and book.report().tool == :mouse
  expect pits.cave_in(book.world).mouth == 0 and pits.crater(book.world).mouth == 0
  expect haul.holes(book.world).is_empty()
  for _ in 0..60 { book.pass_time(1) }
  all = book.world.plant.tug.roots.all
  expect book.seed == 1 and not book.report().is_won
  expect List.filled_by(all.size, id => id).filter(id => all[id].is_bitten)
    == bites[..bites.size - 1].sorted()
}

test "the storyteller's bites forfeit the rosette until the last of them is taken back" {
  set_time_limit(4m)
  var book = Book()
  book.obey(:reseed(9))
  while book.world.plant.tug.bites.size < 2 or not book.world.mouse.is_busy() {
    book.pass_time(step_seconds)
  }

  presses = each(1, 2)
  for _ in 0..presses { book.obey(:take_back) }
  expect wait_for_bites(edit book) == [] and book.report().can_take_back == (presses == 1)
  triumph(edit book)
  expect book.report().rosette_count == presses - 1
}

test "with nothing bitten, taking back does nothing, even to a bite that's on its way" {
  var book = Book()
  while not book.world.mouse.is_busy() { book.pass_time(step_seconds) }
  before = book.report()
  book.obey(:take_back)
  expect book.report() == before and not before.can_take_back and book.world.mouse.is_busy()
}

test "a bite can be taken back after a new word for the parcel, but not in a fresh tale" {
  var book = Book(chosen: Choices { ..choices.defaults, parcel_label: "cake" })
  playing.bite(edit book.world, each(roots.tail, 400))
  book.obey(:relabel("pie"))
  expect book.report().can_take_back
  book.obey(each(Order.try_again, :plant_another, :reseed(7), :bury(things.usual)))
  expect not book.report().can_take_back
}

test "whatever a reader does, taking back mends just the latest bite, and removes no root" {
  set_time_limit(4m)
  seed = each(19..=24)
  var book = Book(), dice = Dice(seed), pile = List<Int>(), presses = 0
  book.obey(:reseed(u32(seed)))
  while presses < 12 and book.world.time < 1200 {
    act_at_random(edit book, edit dice)
    for _ in 0..4 {
      book.pass_time(dice.between(0, 0.5))
      for id, root in book.world.plant.tug.roots.all {
        if root.is_bitten and not pile.has(id) { pile.push(id) }
      }
    }

    expect book.report().can_take_back == not pile.is_empty()
    if pile.is_empty() or not (book.world.is_won() or dice.chance(0.1)) { continue }
    (joints, tool) = (copy book.world.plant.joints, book.report().tool)
    was_won = book.world.is_won()
    book.obey(:take_back)
    _ = pile.pop()
    presses += 1
    all = book.world.plant.tug.roots.all
    for id, root in all {
      expect root.is_bitten == pile.has(id) and root.is_living == is_joined(all, id)
    }

    expect book.world.plant.joints == joints and not book.world.mouse.is_busy()
    expect not book.report().is_won and not book.report().is_watching
    expect book.report().tool == if was_won { :mouse } else { tool }
  }

  expect presses == 12
}

type Parting = lift | leave | withdraw | choose_the_mouse
type Milliseconds = u8 where it <= 20

// A press is `held` for less than a step or a little more, and may slide, before it's over.
data Dribble { device: Device, x: u8, y: u8, held: Milliseconds, slides: Bool, parting: Parting }

test "with the can, each press pours where it is, however short it is and however it ends" (
  is_watching: Bool,
  start: Milliseconds,
  dribbles: [Dribble; 4],
) {
  set_time_limit(2m)
  var book = Book()
  book.obey(:watch(is_watching))
  book.pass_time(F64(start) / 1000)
  for dribble in dribbles {
    if book.world.tool == :mouse { book.obey(:choose(:can)) }
    (before, at) = (book.world.water.drops.size, vec2(F32(dribble.x) * 3, F32(dribble.y) * 1.5))
    point(edit book, at, is_pressed: true, device: dribble.device)
    book.pass_time(F64(dribble.held) / 1000)
    last = if dribble.slides { at + vec2(30, 0) } else { at }
    point(edit book, last, is_pressed: true, device: dribble.device)
    match dribble.parting {
      :lift => point(edit book, last, device: dribble.device)
      :leave => book.obey(:leave)
      :withdraw => book.obey(:point(none))
      :choose_the_mouse => book.obey(:choose(:mouse))
    }

    // The whole test is over too soon for a drop to settle.
    spout = book.world.camera.to_world(at / vec2(864, 432))
    expect book.world.water.drops[before..].any(drop => (drop.at - spout).length() < 2)
  }

  poured = book.world.water.drops.size
  book.pass_time(0.05)
  expect book.world.water.drops.size == poured
}

test "a finger that's held back loses none of its water, all along its path" {
  var book = Book()
  book.obey(:watch(each(false, true)))
  path = [vec2(0.2, 0.6), vec2(0.5, 0.6), vec2(0.8, 0.6)]
  for at in path {
    book.obey(:touch(at))
    book.pass_time(3 * step_seconds)
  }

  expect book.world.water.drops.is_empty()
  parting: Order = each(
    :point(Pointer { at: path[2], is_pressed: false, device: :finger }),
    :point(none),
    :leave,
    :choose(:mouse),
  )
  book.obey(parting)
  book.pass_time(step_seconds)
  near = path.map(
    at => book.world.water.drops.count(
      drop => (drop.at - book.world.camera.to_world(at)).length() < 2
    )
  )

  // That's two drops for each step, and two as it lands.
  expect near == [8, 6, 6] and not book.report().is_watching
}
