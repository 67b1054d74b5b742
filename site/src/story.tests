import shading { vec2 }
import ./playing { bite, first_of, land_all, pour, run, water }
import ./roots
import ./storyteller { Storyteller }

const planted = "Grandfather planted a turnip. Press anywhere to water, and the roots will come."
const grew = "It grew and it grew, and took hold of everything that it met."
const enormous = "It grew quite enormous. Perhaps it's time to heave, and to wake the mouse."

test "while the family rests, the story of the watering follows the count of root hairs" {
  var world = World(things.usual, 1), teller = Storyteller(1), told = List<Text>()
  while world.tool == :can {
    if world.family.effort < 0.1 {
      (hairs, words) = (world.plant.joints.size * hairs_per_root, caption(world))
      expect words
        == if hairs <= 14_400 { planted } else if hairs <= 28_800 { grew } else { enormous }
      if told.last() != words { told.push(words) }
    }

    teller.step(edit world)
    world.step()
  }

  expect told == [planted, grew, enormous]

  // A spurt of growth can skip the very counts at which it changes.
  for (hairs, words) in [(14_400, planted), (14_408, grew), (28_800, grew), (28_808, enormous)] {
    expect growing(false, hairs / hairs_per_root) == words
  }
}

const called = "So they called the mouse. Point at a bright strand, and click to nibble it."
const shivered = "The strain shivered into the other strands. A white one would be enough."
const creaked = "Everything creaked. Just one more little bite..."

test "with no preview, the story of the heave follows the progress bar" {
  var world = World(things.usual, 1), told = List<Text>()
  run(edit world, 4)
  world.choose(:mouse)
  while not world.is_won() {
    (percent, words) = (percent_loosened(world.plant.tug), caption(world))
    expect words == if percent == 0 { called } else if percent < 70 { shivered } else { creaked }
    if told.last() != words { told.push(words) }

    newest = world.plant.tug.roots.all.find_last_where(root => root.is_living)
    bite(edit world, newest else panic("no root is living"))
  }

  expect told == [called, shivered, creaked]
  for (percent, words) in [(1, shivered), (69, shivered), (70, creaked), (99, creaked)] {
    expect hauling(percent) == words
  }
}

test "a bare turnip pleases just the two who dreaded something" {
  var world = World(things.usual, 1)
  expect tally(world) == "4,080 root hairs, holding 2 of 14 treasures, pleasing 4 of 7"
  bite(edit world, roots.tail)
  expect tally(world) == "0 root hairs, holding 0 of 14 treasures, pleasing 2 of 7"
  expect world.hopes.all(hope => world.pleases(hope) == hope.is_dread)
  expect caption(world)
    == "And up came the turnip, with nothing at all! Grandmother and Baby got their hope, but Grandfather, Uncle, Aunt, Sister and Brother didn't."
}

test "the tally counts only those with a hope" {
  var world = World([:cellar, :parcel], 1)
  expect tally(world).ends_with(", pleasing 0 of 2")
  water(edit world, :cellar)
  expect tally(world).ends_with(", pleasing 1 of 2")
  water(edit world, :parcel)
  expect tally(world).ends_with(", pleasing 2 of 2")

  playing.aim(edit world, roots.tail)
  expect caption(world)
    == "This bite will be enough! It would disappoint Aunt and Baby. It lets go of the cellar and the parcel."
  bite(edit world, roots.tail)
  expect caption(world)
    == "And up came the turnip, with nothing at all! Aunt and Baby didn't get their hope."
}

test "one spoon of the three disappoints whoever dreads spoons" {
  var world = World([:cellar, :parcel, :spoon], 1)
  for kind in [Kind.cellar, :parcel, :spoon] { water(edit world, kind) }
  land_all(edit world)
  expect kinds_landed(world) == [:cellar, :parcel, :spoon]
  expect tally(world).ends_with(", pleasing 2 of 3")
}

test "one spoon of the three pleases whoever wants spoons" {
  var world = World([:spoon], 1)
  water(edit world, :spoon)
  land_all(edit world)
  expect tally(world).ends_with("holding 1 of 3 treasures, pleasing 1 of 1")
  expect caption(world) == "And up came the turnip, with a spoon! Aunt got their hope."
}

test "with only stones, nobody has a hope" {
  var world = World([:stone], 1)
  expect tally(world).ends_with(" root hairs")
  bite(edit world, roots.tail)
  expect caption(world) == "And up came the turnip, with nothing at all!"
}

// The first root of each separate strand that clasps the thing.
fn strands_to(world: World, kind: Kind) -> List<Size> {
  (all, thing) = (world.plant.tug.roots.all, first_of(world, kind))
  var firsts = List<Size>(), is_past_it: List<Bool> = [false]
  for id in 1..all.size {
    is_past_it.push(is_past_it[all[id].parent] or all[id].clasps == thing)
    if all[id].is_living and is_past_it[id] and not is_past_it[all[id].parent] { firsts.push(id) }
  }

  firsts
}

test "only the bite that lets go of a dreaded thing pleases, and watering changes that back" {
  // Grandmother dreads the clock. The other roots make the mouse's eighth large.
  var world = World(things.usual, 1)
  pour(edit world, vec2(70, 30), 20)
  water(edit world, :clock)
  strands = strands_to(world, :clock)
  expect strands.size >= 2
  before = those(world, are_pleased: true).size
  for root in strands[1..] {
    playing.aim(edit world, root)
    expect caption(world) == "This bite would help. It lets go of nothing at all."
    bite(edit world, root)
    expect tally(world).ends_with("pleasing {before} of 7")
  }

  playing.aim(edit world, strands[0])
  expect caption(world)
    == "This bite would help. It would please Grandmother. It lets go of the alarm clock."
  bite(edit world, strands[0])
  expect tally(world).ends_with("pleasing {before + 1} of 7")

  water(edit world, :clock)
  expect tally(world).ends_with("pleasing {before} of 7")
}

// Who would be pleased, worked out from what living roots clasp.
fn pleased_by_hand(world: World) -> List<Relative> {
  held = world.plant.tug.roots.all
    .filter_map(root => if root.is_living { root.clasps } else { none })
    .map(id => world.plant.things[id].kind)
  world.hopes.filter(hope => held.has(hope.kind) != hope.is_dread).map(hope => hope.relative)
}

// Those whom a caption names between this verb and the next.
fn named_after(words: Str, verb: Str) -> List<Relative> {
  rest = words.cut_text(" {verb} ").1 else return []
  Relative.all.filter(relative => rest.cut_text(" disappoint ").0.contains(relative.title))
}

test "each bite pleases and disappoints just those whom its preview named" (
  seed: u32,
  picks: [u8; 8],
) {
  set_time_limit(4m)
  var world = World(Kind.all, seed)
  for x in [-50, 50] { pour(edit world, vec2(F32(x), 28), 2) }

  for pick in picks {
    all = world.plant.tug.roots.all
    grips = List
      .filled_by(all.size, id => id)
      .filter(
        id => world.plant.tug.can_bite(id)
          and all[id].clasps is not none
          and all[all[id].parent].clasps is none
      )
    root = if pick % 16 == 15 or grips.is_empty() {
      roots.tail
    } else {
      grips[Int(pick) % grips.size]
    }

    playing.aim(edit world, root)
    (preview, before) = (caption(world), pleased_by_hand(world))
    bite(edit world, root)
    after = pleased_by_hand(world)
    expect named_after(preview, "please") == after.filter(it => not before.has(it))
    expect named_after(preview, "disappoint") == before.filter(it => not after.has(it))

    // The names come before the list of things, which may be too long to be in view.
    list = preview.cut_text(" It lets go of ").1 else panic("nothing is listed")
    expect not Relative.all.any(relative => list.contains(relative.title))
    expect tally(world).ends_with("pleasing {after.size} of 7")
    if world.is_won() { break }
    run(edit world, 1)
  }
}

test "a hope's words follow the roots, and then say how it ended" {
  var world = World([:spoon], 1)
  hope = copy world.hopes[0]
  wish = "Aunt wants any spoon (buried halfway down, to the right; deep, to the left; halfway down, far to the left)"
  expect thought(world, hope, "") == "{wish}, and would be disappointed if the turnip came up now."
  water(edit world, :spoon)
  expect thought(world, hope, "") == "{wish}, and would be pleased if the turnip came up now."
  bite(edit world, roots.tail)
  expect thought(world, hope, "") == "{wish}, and is disappointed."
}

test "a parcel of a pony isn't called the a pony" {
  world = World([:parcel], 1)
  (label, name) = each(
    ("a pony", "a pony"),
    ("The Moon", "The Moon"),
    ("my sister", "my sister"),
    ("cake", "the cake"),
    ("antelope", "the antelope"),
    ("apple pie", "the apple pie"),
    ("a", "the a"),
  )
  expect thought(world, world.hopes[0], label).starts_with("Baby wants {name} (")
}

const little_words: List<Text> = [
  "a", "an", "the", "some", "my", "your", "his", "her", "our", "their",
]

const other_words: List<Text> = ["apple", "antelope", "hers", "them", "my-oh-my", "no", "à", "🎂"]

type Lettering = small | capitals | first_capital
type Gap = space | two_spaces | no_break | ideographic
type Sequel = nothing | noun | little_word | two_nouns

test "wherever a parcel is named, it gets a the unless it starts with a little word of its own" (
  lettering: Lettering,
  gap: Gap,
  sequel: Sequel,
) {
  set_time_limit(2m)
  var world = World([:parcel], 1)
  water(edit world, :parcel)
  playing.aim(edit world, roots.tail)
  var ended = copy world
  land_all(edit ended)
  space = match gap {
    :space => " "
    :two_spaces => "  "
    :no_break => "\u{a0}"
    :ideographic => "\u{3000}"
  }

  rest = match sequel {
    :nothing => ""
    :noun => "{space}Moon"
    :little_word => "{space}the"
    :two_nouns => "{space}red{space}hat"
  }

  for word in little_words + other_words {
    label = match lettering {
      :small => word + rest
      :capitals => word.upper_ascii() + rest
      :first_capital => word.first_bytes(1).upper_ascii() + word[word.first_bytes(1).size..] + rest
    }

    name = if little_words.has(word) and sequel != :nothing { label } else { "the {label}" }
    expect thought(world, world.hopes[0], label).starts_with("Baby wants {name} (")
    expect caption(world, parcel: label).contains(" It lets go of {name}.")
    expect caption(ended, parcel: label).starts_with("And up came the turnip, with {name}!")
  }
}
