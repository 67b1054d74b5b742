// The words under the picture.
import shading { Vec2 }
import unicode
import ./aim { Aim }
import ./family { Relative }
import ./hopes { Hope }
import ./plant { hairs_per_root }
import ./things { Kind }
import ./tug { Tug }
import ./world { World }

const determiners: List<Text> = [
  "a", "an", "the", "some", "my", "your", "his", "her", "our", "their",
]

// `parcel` is the word on the parcel's label.
pub fn caption(world: World, parcel: Str = "") -> Text {
  claim if world.tool == :mouse and world.aim is some(aim) {
    if world.plant.tug.is_enough(aim.root) {
      result.starts_with("This bite will be enough!")
    } else {
      result.starts_with("This bite would help.")
    }
  }

  if world.is_won() { return ending(world, parcel) }
  if world.tool == :can {
    return growing(world.family.effort > 0.3, world.plant.joints.size)
  }

  if world.aim is some(aim) { return foretelling(world, aim, parcel) }
  hauling(percent_loosened(world.plant.tug))
}

table growing(is_heaving: Bool, root_count: Size) -> Str {
  true | _           => "They pulled, and they pulled, and they very nearly managed it."
  _    | 0..=1800    => "Grandfather planted a turnip. Press anywhere to water, and the roots will come."
  _    | 1801..=3600 => "It grew and it grew, and took hold of everything that it met."
  _    | _           => "It grew quite enormous. Perhaps it's time to heave, and to wake the mouse."
}

table hauling(percent: Int) -> Str {
  0      => "So they called the mouse. Point at a bright strand, and click to nibble it."
  1..=69 => "The strain shivered into the other strands. A white one would be enough."
  else   => "Everything creaked. Just one more little bite..."
}

fn foretelling(world: World, aim: Aim, parcel: Str) -> Text {
  proved require world.aim == aim

  outcome = if aim.after.is_free() { "This bite will be enough!" } else { "This bite would help." }
  feelings = match (
    names(swayed(world, aim, to_pleased: true)),
    names(swayed(world, aim, to_pleased: false)),
  ) {
    (none, none) => ""
    (some(glad), none) => " It would please {glad}."
    (none, some(sorry)) => " It would disappoint {sorry}."
    (some(glad), some(sorry)) => " It would please {glad}, and disappoint {sorry}."
  }

  // The list comes last, since a small window may cut it off.
  "{outcome}{feelings} It lets go of {listed(aim.dropped, parcel)}."
}

// Those whom the bite would newly please, or newly disappoint.
fn swayed(world: World, aim: Aim, to_pleased: Bool) -> List<Relative> {
  proved require world.aim == aim
  spec after = world.plant.tug.after_bite(aim.root).roots
  claim every relative: Relative {
    result.has(relative) == any hope in world.hopes {
      hope.relative == relative
        and world.pleases(hope) != to_pleased
        and hope.is_met(after, world.plant.things) == to_pleased
    }
  }

  world.hopes
    .filter(
      hope => world.pleases(hope) != to_pleased
        and hope.is_met(aim.after.roots, world.plant.things) == to_pleased
    )
    .map(hope => hope.relative)
}

fn ending(world: World, parcel: Str) -> Text {
  feelings = match (
    names(those(world, are_pleased: true)),
    names(those(world, are_pleased: false)),
  ) {
    (none, none) => ""
    (some(glad), none) => " {glad} got their hope."
    (none, some(sorry)) => " {sorry} didn't get their hope."
    (some(glad), some(sorry)) => " {glad} got their hope, but {sorry} didn't."
  }

  "And up came the turnip, with {listed(kinds_landed(world), parcel)}!{feelings}"
}

// This follows the ending.
pub table praise(earns_rosette: Bool, is_new: Bool) -> Str {
  false | _     => ""
  true  | true  => " That wins a rosette!"
  true  | false => " This seed has its rosette already."
}

// Those with a hope who are pleased, or who aren't.
fn those(world: World, are_pleased: Bool) -> List<Relative> {
  claim result.size == world.hopes.count(hope => world.pleases(hope) == are_pleased)
  claim every relative: Relative {
    result.has(relative) == any hope in world.hopes {
      hope.relative == relative and world.pleases(hope) == are_pleased
    }
  }

  world.hopes.filter(hope => world.pleases(hope) == are_pleased).map(hope => hope.relative)
}

fn names(relatives: [Relative]) -> Text? { joined(relatives.map(relative => "{relative.title}")) }

fn kinds_landed(world: World) -> List<Kind> {
  spec landed = world.plant.tug.landed(world.plant.things.size)
  claim result.size == landed.size
  claim every place, id in landed { result[place] == world.plant.things[id].kind }

  world.harvest.map(id => world.plant.things[id].kind)
}

fn listed(kinds: [Kind], parcel: Str) -> Text {
  nouns = Kind.all
    .filter(kind => kinds.has(kind))
    .map(kind => named(kind, kinds.count(it => it == kind), parcel))
  joined(nouns) else "nothing at all"
}

fn joined(take words: List<Text>) -> Text? {
  last = try words.pop()
  if words.is_empty() { last } else { "{words.join(", ")} and {last}" }
}

fn named(kind: Kind, count: Int, parcel: Str) -> Text {
  if kind == :parcel and not parcel.is_blank() { return parcel_name(parcel) }
  if kind.count == 1 { return "the {kind.noun}" }
  if count == 1 { "a {kind.noun}" } else { "{count} {kind.noun}s" }
}

// A label such as "a pony" or "my sister" needs no "the".
fn parcel_name(label: Str) -> Text {
  words = unicode.words(label)
  if words.size > 1 and determiners.has(words[0].lower_ascii()) { label } else { "the {label}" }
}

pub fn tally(world: World) -> Text {
  roots = world.plant.tug.roots
  hairs = "{(roots.all.count(root => root.is_living) * hairs_per_root).with_commas()} root hairs"
  var buried = 0, held = 0
  for id, thing in world.plant.things {
    if thing.kind == :stone { continue }
    buried += 1
    if roots.holds(id) { held += 1 }
  }

  if buried == 0 { return hairs }
  holding = "holding {held} of {buried.with_noun("treasure", "treasures")}"
  "{hairs}, {holding}, pleasing {those(world, are_pleased: true).size} of {world.hopes.size}"
}

// What a hope's bubble and its marks in the soil show, for a screen reader.
pub fn thought(world: World, hope: Hope, parcel: Str) -> Text {
  verb = if hope.is_dread { "dreads" } else { "wants" }
  noun = if hope.kind.count == 1 { named(hope.kind, 1, parcel) } else { "any {hope.kind.noun}" }
  places = world.plant.things.filter(thing => thing.kind == hope.kind).map(thing => place(thing.at))
  feeling = if world.pleases(hope) { "pleased" } else { "disappointed" }
  outlook = if world.is_won() {
    "is {feeling}"
  } else {
    "would be {feeling} if the turnip came up now"
  }

  "{hope.relative.title} {verb} {noun} (buried {places.join("; ")}), and {outlook}."
}

fn place(at: Vec2) -> Text {
  depth = if at.y < 22 { "shallow" } else if at.y < 38 { "halfway down" } else { "deep" }
  side = if at.x < 0 { "left" } else { "right" }
  if at.x.abs() < 15 { return "{depth}, under the turnip" }
  if at.x.abs() < 55 { "{depth}, to the {side}" } else { "{depth}, far to the {side}" }
}

// How much of her share the mouse has done, from 0 to 100.
pub fn percent_loosened(tug: Tug) -> Int {
  claim 0 <= result <= 100 and (result == 100) == tug.is_free()

  min((tug.grown - tug.hold) * 100 / (tug.grown - tug.strength()), 100)
}

expect listed([], "") == "nothing at all"
expect listed([:spoon, :parcel], "cake") == "the cake and a spoon"
expect listed([:stone, :boot, :stone, :cellar], "") == "the cellar, the boot and 2 stones"

test "the mouse's share is an eighth of the grip" {
  var tug = Tug()
  for _ in 0..31 { expect tug.grow(0, none) }
  expect percent_loosened(tug) == 0
  tug.bite(1)
  expect percent_loosened(tug) == 25
  tug.bite(0)
  expect percent_loosened(tug) == 100
}
