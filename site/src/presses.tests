// Presses as the book hears of them. plate.tests makes them in a browser.
import ./dice { Dice }
import ./pointer { Device }
import ./roots

fn tap(edit book: Book, pixels: Vec2) {
  point(edit book, pixels, is_pressed: true, device: :finger)
  point(edit book, pixels, device: :finger)
  book.obey(:withdraw(:left_the_picture))
}

// The reader has watched for 40 seconds, and now the family is hauling.
fn full_grown() -> Book {
  var book = Book()
  book.pass_time(40)
  book.obey(:choose(:mouse))
  book.pass_time(2)
  book
}

// Taking over from the storyteller

test "a press takes the tale over, and it can be handed back" {
  var book = Book()
  book.obey(:point(Pointer { at: vec2(0.5, 0.5), is_pressed: true }))
  book.obey(:withdraw(:interrupted))
  book.pass_time(100)
  expect book.world.plant.joints.size < 700 and book.report().tool == :can

  book.obey(:choose(:mouse))
  book.obey(:watch(true))
  for _ in 0..60 { book.pass_time(1) }
  expect book.seed == 2
}

test "the click that takes over calls off the storyteller's bite, and only aims" {
  var book = Book()
  while not book.world.mouse.is_busy() { book.pass_time(step_seconds) }
  point(edit book, on_tail)
  click(edit book, on_tail)
  expect not book.report().is_watching
  expect wait_for_bites(edit book) == [] and book.world.aim?.root == roots.tail

  click(edit book, on_tail)
  expect wait_for_bites(edit book) == [roots.tail]
}

// Aiming and biting

test "a tap on the tail only aims, and a second within a fingertip bites that very root" {
  var book = full_grown()
  tap(edit book, on_tail)
  expect wait_for_bites(edit book) == [] and book.report().is_awaiting_tap
  expect book.report().tally.ends_with("holding 14 of 14 treasures, pleasing 5 of 7")
  expect book.report().caption.starts_with(
    "This bite will be enough! It would please Grandmother and Baby, and disappoint Grandfather, Uncle, Aunt, Sister and Brother. It lets go of the cellar, "
  )

  tap(edit book, on_tail + each(vec2(5, 0), vec2(0, 20)))
  expect not book.report().is_awaiting_tap
  expect wait_for_bites(edit book) == [roots.tail]
  expect book.report().caption
    == "And up came the turnip, with nothing at all! Grandmother and Baby got their hope, but Grandfather, Uncle, Aunt, Sister and Brother didn't."
}

test "a tap farther off aims afresh, or clears the preview on bare soil" {
  var book = full_grown()
  tap(edit book, on_tail)
  tap(edit book, each(by_cellar, on_tail + vec2(0, 25)))
  expect wait_for_bites(edit book) == [] and book.report().is_awaiting_tap
  expect book.world.aim is some(aim) and aim.root != roots.tail

  tap(edit book, bare_soil)
  expect book.world.aim is none and not book.report().is_awaiting_tap

  tap(edit book, on_tail)
  expect wait_for_bites(edit book) == [] and book.world.aim?.root == roots.tail
}

test "a finger's first tap only aims, even just where the mouse is pointing" {
  var book = full_grown()
  point(edit book, on_tail)
  expect not book.report().is_awaiting_tap
  tap(edit book, on_tail)
  expect wait_for_bites(edit book) == [] and book.report().is_awaiting_tap
}

test "only a finger's preview stays when the pointer leaves, and the roots grow on under it" {
  var book = Book()
  point(edit book, by_cellar, is_pressed: true, device: :finger)  // This takes over, and pours.
  book.pass_time(1)
  point(edit book, by_cellar, device: :finger)
  book.obey(:withdraw(:left_the_picture))
  expect book.world.hand is none

  book.obey(:choose(:mouse))
  point(edit book, vec2(432, 280))
  expect book.world.aim is not none
  book.obey(:withdraw(:left_the_picture))
  expect book.world.aim is none

  tap(edit book, vec2(432, 280))
  grown = book.world.plant.joints.size
  book.pass_time(2)
  expect book.world.aim is not none and book.world.plant.joints.size > grown
}

test "a click that wobbles bites the root that was previewed" {
  var book = full_grown()
  point(edit book, by_cellar)
  previewed = book.world.aim?.root else panic("nothing was aimed at")
  wobbled = by_cellar + each(vec2(2, 0), vec2(0, -3))
  point(edit book, by_cellar, is_pressed: true)
  click(edit book, wobbled)
  expect wait_for_bites(edit book) == [previewed]
}

test "a press that slides to another strand only aims there" {
  var book = full_grown()
  point(edit book, by_cellar)
  point(edit book, by_cellar, is_pressed: true)
  click(edit book, on_tail)
  expect wait_for_bites(edit book) == [] and book.world.aim?.root == roots.tail
}

// How far the pointer goes, in pixels.
table Shift | pixels: F32 {
  still     | 0.0
  wobble    | 3.0
  far       | 30.0
}

type Prelude = nothing | point | leave | watch

// A press comes down `landing` away from where the pointer was, and then goes `drift` farther.
data Press {
  device: Device,
  prelude: Prelude,
  landing: Shift,
  drift: Shift,
  comes_back: Bool,
  is_long: Bool,
}

// This heads for the middle of the roots, so that most presses are on a strand.
fn shifted(from: Vec2, shift: Shift, edit dice: Dice) -> Vec2 {
  from + (vec2(432, 300) + dice.in_circle(50) - from).normalize_or_zero() * shift.pixels
}

test "a press bites just if it stays on the reader's own preview, and any other calls her off" (
  seed: u32,
  presses: [Press; 12],
) {
  set_time_limit(4m)
  var book = Book(), dice = Dice(seed), at = on_tail, was_finger = false
  book.obey(:choose(:mouse))
  for press in presses {
    match press.prelude {
      :nothing => {}
      :point => {
        point(edit book, at)
        was_finger = false
      }
      :leave => book.obey(:withdraw(:left_the_picture))
      :watch => {
        book.obey(:watch(true))
        book.pass_time(1.6)  // By now the storyteller has sent the mouse.
      }
    }

    called_up = if book.report().is_watching { none } else { book.world.aim?.root }
    down = shifted(at, press.landing, edit dice)
    point(edit book, down, is_pressed: true, device: press.device)
    if press.is_long { book.pass_time(1.2) }
    is_still_there = called_up is some(root) and book.world.plant.tug.can_bite(root)
    at = shifted(down, press.drift, edit dice)
    point(edit book, at, is_pressed: true, device: press.device)
    if press.comes_back { at = down }
    point(edit book, at, is_pressed: true, device: press.device)
    point(edit book, at, device: press.device)

    // An arrow key never wobbles.
    has_stayed = [press.landing, press.drift].all(
      shift => shift == :still or (shift == :wobble and press.device != :keys)
    )
    is_first_tap = press.device == :finger and not was_finger
    should_bite = is_still_there and has_stayed and not is_first_tap
    expect book.world.mouse.target() == if should_bite { called_up } else { none }
    was_finger = press.device == :finger
  }
}

// When the view changes under the pointer

test "letting go bites the root that was previewed, even if the view has changed since the press" {
  var book = Book()
  at = vec2(0.45, 0.62)
  book.obey(:choose(:mouse))
  book.obey(:point(Pointer { at, is_pressed: false }))
  book.obey(:point(Pointer { at, is_pressed: true }))
  previewed = book.world.aim?.root else panic("nothing was aimed at")
  book.pass_time(1)
  each(book.obey(:zoom(Pinch { from: at, to: at, scale: 1.3 })), book.resize(vec2(432, 432)))
  book.obey(:point(Pointer { at, is_pressed: false }))
  book.pass_time(4)
  expect book.world.plant.tug.roots.all.find_where(root => root.is_bitten) == previewed
}

test "a reader who zooms in on a preview, and then clicks, bites the root that was previewed" {
  var book = Book()
  at = vec2(0.45, 0.62)
  book.obey(:choose(:mouse))
  book.obey(:point(Pointer { at, is_pressed: false }))
  previewed = book.world.aim?.root else panic("nothing was aimed at")
  book.pass_time(1)
  for _ in 0..3 { book.obey(:zoom(Pinch { from: at, to: at, scale: 1.3 })) }
  book.obey(:point(Pointer { at, is_pressed: true }))
  book.obey(:point(Pointer { at, is_pressed: false }))
  book.pass_time(4)
  expect book.world.plant.tug.roots.all.find_where(root => root.is_bitten) == previewed
}

// What can happen while the pointer stays where it is on the screen.
type Meanwhile = heave(u8) | zoom(u8) | resize(u8) | press

test "until the pointer moves, a click sends the mouse to the root that was first previewed" (
  seed: u32,
  events: List<Meanwhile>,
) {
  set_time_limit(2m)
  var book = Book(), dice = Dice(seed), at = Vec2.zero()
  book.obey(:choose(:mouse))
  while book.world.aim is none {
    at = vec2(0.5, 0.7) + dice.in_circle(0.15)
    book.obey(:point(Pointer { at, is_pressed: false }))
  }

  previewed = book.world.aim?.root
  for event in events + [:press] {
    match event {
      :heave(length) => book.pass_time(F64(length) / 255)
      :zoom(turn) => book.obey(:zoom(Pinch { from: at, to: at, scale: 0.5 + F32(turn) / 128 }))
      :resize(width) => book.resize(vec2(0.5 + F32(width) / 100, 1) * 432)
      :press => book.obey(:point(Pointer { at, is_pressed: true }))
    }
  }

  book.obey(:point(Pointer { at, is_pressed: false }))
  expect book.world.mouse.target() == previewed
}

// Pouring

type Parting = lift | leave | interrupt | choose_the_mouse
type Milliseconds = u8 where it <= 20

// A press is `held` for less than a step or a little more, and may slide, before it's over.
data Dribble { device: Device, x: u8, y: u8, held: Milliseconds, slides: Bool, parting: Parting }

test "with the can, each press pours where it is, however short it is and however it ends" (
  is_watching: Bool,
  start: Milliseconds,
  dribbles: [Dribble; 4],
) {
  set_time_limit(2m)
  var book = Book()
  book.obey(:watch(is_watching))
  book.pass_time(F64(start) / 1000)
  for dribble in dribbles {
    if book.world.tool == :mouse { book.obey(:choose(:can)) }
    (before, at) = (book.world.water.drops.size, vec2(F32(dribble.x) * 3, F32(dribble.y) * 1.5))
    point(edit book, at, is_pressed: true, device: dribble.device)
    book.pass_time(F64(dribble.held) / 1000)
    last = if dribble.slides { at + vec2(30, 0) } else { at }
    point(edit book, last, is_pressed: true, device: dribble.device)
    match dribble.parting {
      :lift => point(edit book, last, device: dribble.device)
      :leave => book.obey(:withdraw(:left_the_picture))
      :interrupt => book.obey(:withdraw(:interrupted))
      :choose_the_mouse => book.obey(:choose(:mouse))
    }

    // The whole test is over too soon for a drop to settle.
    spout = book.world.camera.to_world(at / vec2(864, 432))
    expect book.world.water.drops[before..].any(drop => (drop.at - spout).length() < 2)
  }

  poured = book.world.water.drops.size
  book.pass_time(0.05)
  expect book.world.water.drops.size == poured
}

test "a finger that's held back loses none of its water, all along its path" {
  var book = Book()
  book.obey(:watch(each(false, true)))
  path = [vec2(0.2, 0.6), vec2(0.5, 0.6), vec2(0.8, 0.6)]
  for at in path {
    book.obey(:hold_back(at))
    book.pass_time(3 * step_seconds)
  }

  expect book.world.water.drops.is_empty()
  parting: Order = each(
    :point(Pointer { at: path[2], is_pressed: false, device: :finger }),
    :withdraw(:interrupted),
    :withdraw(:left_the_picture),
    :choose(:mouse),
  )
  book.obey(parting)
  book.pass_time(step_seconds)
  near = path.map(
    at => book.world.water.drops.count(
      drop => (drop.at - book.world.camera.to_world(at)).length() < 2
    )
  )

  // That's two drops for each step, and two as it lands.
  expect near == [8, 6, 6] and not book.report().is_watching
}
