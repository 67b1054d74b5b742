// A place on the thing's face, where each coordinate runs from -1 to 1.
fn place_on(thing: Thing, share: Vec2) -> Vec2 {
  x = share.x * thing.kind.width
  into_corner = max(abs(x) - thing.kind.width + thing.kind.corner, 0)
  height = thing.kind.height - into_corner * into_corner / thing.kind.corner * 0.6
  thing.at
    + vec2(x, share.y * height - thing.kind.bend * x * x).rotate(direction(thing.angle))
      * thing.scale
}

test "a seed always buries things the same way, and another seed differs" {
  expect bury(Kind.all, 7) == bury(Kind.all, 7)
  expect bury(Kind.all, 7) != bury(Kind.all, 8)
}

test "just what was asked for is buried" (kinds: List<Kind>, seed: u32) {
  buried = bury(kinds, seed)
  for kind in Kind.all {
    expect buried.count(thing => thing.kind == kind) == if kinds.has(kind) { kind.count } else { 0 }
  }
}

test "everything fits in the soil at once, and nothing overlaps" (seed: u32) {
  buried = bury(Kind.all, seed)
  expect buried.size == Kind.all.sum(kind => kind.count)
  for thing in buried {
    for corner in [vec2(-1, -1), vec2(1, -1), vec2(-1, 1), vec2(1, 1)] {
      at = place_on(thing, corner)
      expect plot.within_soil(at) == at
      expect buried.all(other => other == thing or other.distance(at) > 2)
    }
  }
}

test "distance follows a thing that's turned on its end" {
  chest = Thing { kind: :chest, at: vec2(10, 20), angle: 1.5708 }
  expect chest.distance(vec2(10, 27)).is_near(2, 0.01)
  expect chest.distance(vec2(12, 20)).is_near(-1.8, 0.01)
  expect chest.outward(vec2(10, 27)).y > 0.99
}

test "the last stone finds a place in a crowded plot" {
  expect bury(Kind.all, each(16, 1999)).count(thing => thing.kind == :stone) == 12
}

fn is_clear_of(thing: Thing, other: Thing) -> Bool {
  [vec2(-1, -1), vec2(1, -1), vec2(-1, 1), vec2(1, 1)].all(
    corner => other.distance(place_on(thing, corner)) > 2
  )
}

test "nothing is buried against the tip of the tusk" {
  buried = bury(Kind.all, each(217_618, 267_071, 3_849_292_296))
  tusk = buried.first_where(thing => thing.kind == :tusk) else panic("not buried")
  expect buried.all(other => other == tusk or is_clear_of(tusk, other))
}

test "wherever a thing fits beside an earlier one, roots can pass between them" (seed: u32) {
  set_time_limit(2m)
  var dice = Dice(seed)
  for place, earlier_kind in Kind.all {
    earlier = Thing { kind: earlier_kind, at: vec2(55, 32), angle: dice.between(-0.45, 0.45) }
    for kind in Kind.all[place + 1..] {
      for _ in 0..30 {
        thing = Thing { kind, at: earlier.at + dice.in_circle(30), angle: dice.between(-3, 3) }
        if thing.fits([earlier]) {
          expect is_clear_of(thing, earlier) and is_clear_of(earlier, thing)
        }
      }
    }
  }
}
