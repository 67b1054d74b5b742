// What has to hold of the book, whatever a reader does.
import shading { vec2 }
import ./book { Book, Order }
import ./camera { Pinch }
import ./dice { Dice }
import ./pointer { Pointer }
import ./roots { Root }
import ./tug { Tug }
import ./world { step_seconds }

fn random_order(edit dice: Dice) -> Order {
  // A pointer that's held down is still followed outside the picture.
  at = vec2(dice.between(-0.1, 1.1), dice.between(-0.1, 1.1))
  if dice.chance(0.06) {
    return :choose(if dice.chance(0.5) { :can } else { :mouse })
  }

  if dice.chance(0.03) { return :watch(true) }
  if dice.chance(0.03) { return :withdraw(:interrupted) }
  if dice.chance(0.03) {
    return :zoom(Pinch { from: at, to: at, scale: dice.between(0.3, 1.5) })
  }

  :point(Pointer { at, is_pressed: dice.chance(0.5) })
}

// It takes a press and a release where the pointer already is to bite, so those come together.
fn act_at_random(edit book: Book, edit dice: Dice) {
  order = random_order(edit dice)
  book.obey(order)
  if order is :point(resting) and not resting.is_pressed and dice.chance(0.5) {
    book.obey(:point(Pointer { ..resting, is_pressed: true }))
    book.obey(order)
  }
}

fn is_joined(all: [Root], id: Size) -> Bool {
  not all[id].is_bitten and (id == 0 or is_joined(all, all[id].parent))
}

test "whatever a reader does, just the things that an unbroken strand touches come up" {
  set_time_limit(4m)
  seed = each(1..=12)
  var book = Book(), dice = Dice(seed)
  book.obey(:reseed(u32(seed)))
  while not book.report().is_won and book.world.time < 1500 {
    expect book.world.harvest.is_empty()
    act_at_random(edit book, edit dice)
    book.pass_time(dice.between(0, 2))
  }

  expect book.report().is_won
  grown = book.world.plant
  for index, thing in grown.things {
    touching = List
      .filled_by(grown.joints.size, id => id)
      .filter(id => thing.distance(grown.joints[id].at) < 0.6)
    expect book.world.harvest.has(index) == touching.any(id => is_joined(grown.tug.roots.all, id))
  }
}

test "whatever a reader does, each bite comes soon and leaves the roots as its preview showed" {
  set_time_limit(4m)
  seed = each(13..=18)
  var book = Book(), dice = Dice(seed), promised: Tug? = none, deadline: F32 = 0, bites = 0
  book.obey(:reseed(u32(seed)))
  while not book.world.is_won() and book.world.time < 1200 {
    target = book.world.mouse.target()
    if dice.chance(0.03) {
      act_at_random(edit book, edit dice)
      if book.world.mouse.target() != target {
        (promised, deadline) = (book.world.aim?.after, book.world.time + 8)
      }

      continue
    }

    book.pass_time(step_seconds)
    match (target, book.world.mouse.target()) {
      // The storyteller aims and sends her in the same step.
      (none, some(_)) => (promised, deadline) = (book.world.aim?.after, book.world.time + 8)
      (some(_), some(_)) => expect book.world.time < deadline
      (some(_), none) => {
        expect promised == book.world.plant.tug
        bites += 1
      }
      (none, none) => {}
    }
  }

  expect book.world.is_won()
    and bites == book.world.plant.tug.roots.all.count(root => root.is_bitten)
}

test "whatever a reader does, taking back mends just the latest bite, and removes no root" {
  set_time_limit(4m)
  seed = each(19..=24)
  var book = Book(), dice = Dice(seed), pile = List<Int>(), presses = 0
  book.obey(:reseed(u32(seed)))
  while presses < 12 and book.world.time < 1200 {
    act_at_random(edit book, edit dice)
    for _ in 0..4 {
      book.pass_time(dice.between(0, 0.5))
      for id, root in book.world.plant.tug.roots.all {
        if root.is_bitten and not pile.has(id) { pile.push(id) }
      }
    }

    expect book.report().can_take_back == not pile.is_empty()
    if pile.is_empty() or not (book.world.is_won() or dice.chance(0.1)) { continue }
    (joints, tool) = (copy book.world.plant.joints, book.report().tool)
    was_won = book.world.is_won()
    book.obey(:take_back)
    _ = pile.pop()
    presses += 1
    all = book.world.plant.tug.roots.all
    for id, root in all {
      expect root.is_bitten == pile.has(id) and root.is_living == is_joined(all, id)
    }

    expect book.world.plant.joints == joints and not book.world.mouse.is_busy()
    expect not book.report().is_won and not book.report().is_watching
    expect book.report().tool == if was_won { :mouse } else { tool }
  }

  expect presses == 12
}
