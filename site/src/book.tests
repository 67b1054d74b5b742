// The book's orders and rosettes. presses.tests uses these helpers too.
import ./art/haul
import ./art/pits
import ./playing
import ./pointer { Device }
import ./roots

// The picture is 864 by 432 pixels, and these places are in those.
const on_tail: Vec2 = vec2(432, 236)
const by_cellar: Vec2 = vec2(200, 310)
const bare_soil: Vec2 = vec2(860, 428)

fn point(edit book: Book, pixels: Vec2, is_pressed: Bool = false, device: Device = :mouse) {
  book.obey(:point(Pointer { at: pixels / vec2(864, 432), is_pressed, device }))
}

fn click(edit book: Book, pixels: Vec2) {
  point(edit book, pixels, is_pressed: true)
  point(edit book, pixels)
}

// Waits 10 seconds, and returns the roots that were bitten meanwhile.
fn wait_for_bites(edit book: Book) -> List<Int> {
  before = copy book.world.plant.tug.roots.all
  book.pass_time(10)
  all = book.world.plant.tug.roots.all
  List
    .filled_by(all.size, id => id)
    .filter(id => all[id].is_bitten and before.get(id)?.is_bitten != true)
}

// The reader plays the rest of the tale, and pleases everyone.
fn triumph(edit book: Book) {
  book.obey(:watch(false))
  playing.please_all(edit book.world)
  playing.land_all(edit book.world)
  book.pass_time(1)
  expect book.report().tally
    .ends_with("pleasing {book.world.hopes.size} of {book.world.hopes.size}")
}

fn rosettes_of(book: Book) -> (Int, Bool) {
  (book.report().rosette_count, book.report().has_rosette)
}

// Turning the page, and starting again

test "left alone, the book tells one tale and starts another" {
  var book = Book()
  for _ in 0..110 {  // A telling takes about 80 seconds.
    book.obey(:point(Pointer { at: vec2(0.5, 0.5), is_pressed: false }))
    book.pass_time(1)
  }

  expect book.seed == 2 and book.report().is_watching and not book.report().is_won
}

test "the storyteller finishes a tale under the open panel, and goes on once it closes" {
  var book = Book()
  book.pass_time(60)
  book.pass_time(60, is_panel_open: true)
  expect book.seed == 1 and storyteller.has_finished(book.world)

  entered: u32? = each(none, 73)
  if entered is some(seed) { book.obey(:reseed(seed)) }
  book.pass_time(1)
  expect book.seed == (entered else 2) and book.report().is_watching and not book.report().is_won
}

test "trying again brings back the seedling and its hopes, in the reader's hands" {
  var book = Book()
  first = copy book.world
  match each(0, 1, 2) {
    0 => book.pass_time(5)
    1 => while not book.world.mouse.is_busy() { book.pass_time(0.5) }
    else => {
      book.obey(:choose(:mouse))
      playing.bite(edit book.world, roots.tail)
    }
  }

  book.obey(:try_again)
  expect book.world.plant == first.plant and book.world.hopes == first.hopes
  expect wait_for_bites(edit book) == []
  expect book.seed == 1 and book.report().tool == :can and not book.report().is_watching
}

test "the story calls the parcel by its word, and another word restarts nothing" {
  var book = Book(chosen: Choices { ..choices.defaults, ticked: [:cellar], parcel_label: "cake" })
  for kind in [Kind.cellar, :parcel] { playing.water(edit book.world, kind) }
  playing.aim(edit book.world, roots.tail)
  expect book.report().caption
    == "This bite will be enough! It would disappoint Aunt and Baby. It lets go of the cellar and the cake."

  grown = copy book.world.plant.tug
  book.obey(:relabel("pie"))
  expect book.world.plant.tug == grown
  playing.land_all(edit book.world)
  expect book.report().caption
    == "And up came the turnip, with the cellar and the pie! Aunt and Baby got their hope."
}

// Taking a bite back

test "taking back the storyteller's last bite stops her, and leaves her others bitten" {
  var book = Book()
  while book.world.flight.age < 4 { book.pass_time(1) }
  expect pits.cave_in(book.world).mouth > 9
  bites = copy book.world.plant.tug.bites
  expect bites.size >= 4

  book.obey(:take_back)
  expect not book.report().is_watching and book.report().tool == :mouse
  expect pits.cave_in(book.world).mouth == 0 and pits.crater(book.world).mouth == 0
  expect haul.holes(book.world).is_empty()
  for _ in 0..60 { book.pass_time(1) }
  all = book.world.plant.tug.roots.all
  expect book.seed == 1 and not book.report().is_won
  expect List.filled_by(all.size, id => id).filter(id => all[id].is_bitten)
    == bites[..bites.size - 1].sorted()
}

test "with nothing bitten, taking back does nothing, even to a bite that's on its way" {
  var book = Book()
  while not book.world.mouse.is_busy() { book.pass_time(step_seconds) }
  before = book.report()
  book.obey(:take_back)
  expect book.report() == before and not before.can_take_back and book.world.mouse.is_busy()
}

test "a bite can be taken back after a new word for the parcel, but not in a fresh tale" {
  var book = Book(chosen: Choices { ..choices.defaults, parcel_label: "cake" })
  playing.bite(edit book.world, each(roots.tail, 400))
  book.obey(:relabel("pie"))
  expect book.report().can_take_back
  book.obey(each(Order.try_again, :plant_another, :reseed(7), :bury(things.usual)))
  expect not book.report().can_take_back
}

// Rosettes

test "a seed wins one rosette, whatever's buried, and no later tale takes it away" {
  set_time_limit(4m)
  var book = Book()
  expect rosettes_of(book) == (0, false)
  triumph(edit book)
  expect rosettes_of(book) == (1, true)
  expect book.report().caption.ends_with("Brother and Baby got their hope. That wins a rosette!")

  for order in [Order.try_again, :bury(things.usual.filter(kind => kind != :stone))] {
    book.obey(order)
    triumph(edit book)
    expect rosettes_of(book) == (1, true)
    expect book.report().caption.ends_with("got their hope. This seed has its rosette already.")
  }

  book.obey(:try_again)
  playing.bite(edit book.world, roots.tail)
  book.pass_time(1)
  expect rosettes_of(book) == (1, true) and book.report().caption.ends_with("didn't.")

  book.obey(:plant_another)
  expect rosettes_of(book) == (1, false)
  triumph(edit book)
  expect rosettes_of(book) == (2, true)
}

test "pleasing everyone wins nothing until the turnip is out, or if only six have a hope" {
  var book = Book()
  book.obey(:watch(false))
  playing.please_all(edit book.world)
  book.pass_time(1)
  expect book.report().tally.ends_with("pleasing 7 of 7") and rosettes_of(book) == (0, false)

  book.obey(:bury([:cellar, :tusk, :bear, :piano, :boot, :crown, :stone]))
  triumph(edit book)
  expect book.report().tally.ends_with("pleasing 6 of 6") and rosettes_of(book) == (0, false)
}

test "the storyteller wins no rosette by pleasing all seven" {
  var book = Book()
  while not book.world.is_won() { book.pass_time(1) }
  expect book.report().caption.ends_with("Brother and Baby got their hope.")
  book.obey(:watch(false))
  book.pass_time(1)
  expect book.report().tally.ends_with("pleasing 7 of 7") and rosettes_of(book) == (0, false)
}

type Handover = after_watering | calling_her_off | with_her_on_the_way | after_a_bite

test "the storyteller may water, but one bite of hers forfeits the rosette" {
  set_time_limit(4m)
  handover: Handover = each(:after_watering, :calling_her_off, :with_her_on_the_way, :after_a_bite)
  var book = Book()
  book.obey(:reseed(9))
  while book.world.tool == :can { book.pass_time(step_seconds) }
  while handover != :after_watering and not book.world.mouse.is_busy() {
    book.pass_time(step_seconds)
  }

  while handover == :after_a_bite and book.world.mouse.is_busy() { book.pass_time(step_seconds) }
  if handover == :calling_her_off { click(edit book, bare_soil) } else { book.obey(:watch(false)) }
  book.pass_time(10)
  bites = book.world.plant.tug.roots.all.count(root => root.is_bitten)
  expect bites == if handover is :after_watering | :calling_her_off { 0 } else { 1 }

  triumph(edit book)
  expect book.report().rosette_count == 1 - bites
}

test "a click's bite is the reader's, even if the storyteller takes over before it's made" {
  var book = Book()
  book.obey(:choose(:mouse))
  point(edit book, on_tail)
  click(edit book, on_tail)
  book.obey(:watch(true))
  expect wait_for_bites(edit book) == [roots.tail] and book.world.is_unaided()
}

test "a careless last bite can be taken back, and the tale still wins its rosette" {
  var book = Book()
  book.obey(:watch(false))
  playing.please_all(edit book.world)
  all = copy book.world.plant.tug.roots.all
  careless = List.filled_by(all.size, id => id).last_where(id => {
    if book.world.strain.tautness[id] < 1 { return false }
    after = book.world.plant.tug.after_bite(id).roots
    book.world.hopes.count(hope => hope.is_met(after, book.world.plant.things)) == 6
  })

  playing.bite(edit book.world, careless else panic("no bite disappoints just one"))
  book.pass_time(5)
  expect book.report().is_won and book.report().tally.ends_with("pleasing 6 of 7")
  expect rosettes_of(book) == (0, false)

  book.obey(:take_back)
  triumph(edit book)
  expect rosettes_of(book) == (1, true) and book.report().caption.ends_with("That wins a rosette!")

  // Taking back the winning bite leaves the rosette won.
  book.obey(:take_back)
  book.pass_time(1)
  expect not book.report().is_won and rosettes_of(book) == (1, true)
  triumph(edit book)
  expect rosettes_of(book) == (1, true) and book.report().caption.ends_with("its rosette already.")
}

test "the storyteller's bites forfeit the rosette until the last of them is taken back" {
  set_time_limit(4m)
  var book = Book()
  book.obey(:reseed(9))
  while book.world.plant.tug.bites.size < 2 or not book.world.mouse.is_busy() {
    book.pass_time(step_seconds)
  }

  presses = each(1, 2)
  for _ in 0..presses { book.obey(:take_back) }
  expect wait_for_bites(edit book) == [] and book.report().can_take_back == (presses == 1)
  triumph(edit book)
  expect book.report().rosette_count == presses - 1
}
