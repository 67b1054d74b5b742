import ./dice { Dice }
import ./things { Kind }

fn grow(edit plant: Plant) {
  for _ in 0..200 { plant.spurt(0) }
}

fn reaches(plant: Plant, place: Vec2) -> Bool {
  for id in 0..plant.joints.size {
    if plant.tug.roots.is_living(id) and plant.gap(id, place) < 1.5 { return true }
  }

  false
}

test "roots grow toward water, and not without it" {
  var plant = Plant([])
  grow(edit plant)
  expect plant.joints.size == 1

  plant.water(vec2(-90, 40))
  grow(edit plant)
  expect reaches(plant, vec2(-90, 40)) and plant.beads.is_empty()
  expect plant.joints.all(joint => joint.at.x < 2)
}

test "a root goes round a cellar that's in its way, and winds about it" {
  cellar = Thing { kind: :cellar, at: vec2(-40, 20) }
  var plant = Plant([Thing { kind: :boot, at: vec2(40, 20) }, cellar])
  plant.water(vec2(-70, 22))
  grow(edit plant)
  expect reaches(plant, vec2(-70, 22))
  expect plant.tug.roots.holds(1) and not plant.tug.roots.holds(0)
  expect plant.tug.roots.all.count(root => root.clasps == 1) > 60
  expect plant.joints.all(joint => cellar.distance(joint.at) > -3)
}

test "water beyond a bite is reached afresh from the living stump" {
  var plant = Plant([])
  for x in [-100, -60, 60, 100] { plant.water(vec2(F32(x), 40)) }
  grow(edit plant)
  plant.bite(plant.joints.find_where(joint => joint.at.x > 90) else panic("no root got there"))
  expect not reaches(plant, vec2(100, 40)) and not plant.tug.is_free()

  plant.water(vec2(100, 40))
  grow(edit plant)
  expect reaches(plant, vec2(100, 40))
}

test "every root is in the soil, beside its parent, and clasps just what it touches" {
  seed = each(1, 2, 3)
  var plant = Plant(things.bury(Kind.all, seed)), dice = Dice(seed)
  for _ in 0..500 {
    plant.water(dice.in_circle(130))
    plant.spurt(0)
  }

  expect plant.joints.size == plant.tug.roots.all.size > 1000
  for id, root in plant.tug.roots.all {
    at = plant.joints[id].at
    expect plot.within_soil(at) == at and plant.gap(root.parent, at) < root_length + 0.1
    for index, thing in plant.things { expect (root.clasps == index) == (thing.distance(at) < 0.6) }
  }
}

test "a patch that's watered for ever fills up, and stops growing" {
  var plant = Plant([Thing { kind: :teapot, at: vec2(20, 30) }]), dice = Dice(1)
  var sizes = List<Int>()
  for _ in 0..4000 {
    plant.water(vec2(20, 30) + dice.in_circle(10))
    plant.spurt(0)
    sizes.push(plant.joints.size)
  }

  expect sizes[3999] - sizes[2999] < 10 and sizes[3999] < 500
}

test "roots find a whole patch of water that's hidden behind the cellar" {
  var plant = Plant([Thing { kind: :cellar, at: vec2(-60, 15.5) }]), dice = Dice(each(1..=10))
  for _ in 0..200 { plant.water(vec2(-82, 15) + dice.in_circle(6)) }
  for _ in 0..140 { plant.spurt(0) }
  expect plant.beads.size == 0
}

test "on any seed, a root reaches a single bead wherever it's left" (seed: u32) {
  set_time_limit(2m)
  buried = things.bury(Kind.all, seed)
  var dice = Dice(seed)
  for _ in 0..50 {
    at = plot.within_soil(vec2(dice.between(-108, 108), dice.between(0, 60)))
    if buried.any(thing => thing.distance(at) < 0) { continue }

    var plant = Plant(buried)
    plant.water(at)
    grow(edit plant)
    expect reaches(plant, at)
  }
}

// Grows a root toward the far side of the cellar, until it takes hold.
fn reach_cellar(edit plant: Plant) {
  plant.water(vec2(-70, 20))
  for _ in 0..60 {
    if not plant.tug.roots.holds(0) { plant.spurt(0) }
  }

  expect plant.tug.roots.holds(0)
}

// A root has just begun to wind round the cellar. Others keep the turnip in.
fn winding() -> Plant {
  var plant = Plant([Thing { kind: :cellar, at: vec2(-40, 20) }])
  for y in [10, 30, 50] { plant.water(vec2(100, F32(y))) }
  grow(edit plant)
  reach_cellar(edit plant)
  plant
}

test "a root that was winding round the cellar winds on once its bite is taken back" {
  var plant = winding()
  before = copy plant.tug
  plant.bite(tail)
  grow(edit plant)
  plant.take_back()
  expect plant.tug == before and plant.beads.is_empty()

  grow(edit plant)
  expect plant.tug.roots.all.count(root => root.clasps == 0) > 30
}

test "however many tendrils have been bitten off, a fresh root winds round the cellar" {
  var plant = winding()
  for _ in 0..tendrils_per_thing {
    while plant.tug.roots.all.find_where(it => it.is_living and it.clasps == 0) is some(root) {
      plant.bite(root)
      expect not plant.tug.is_free()
    }

    reach_cellar(edit plant)
    expect plant.tendrils.any(it => it.length_left > 0 and plant.tug.roots.is_living(it.root))
  }
}
