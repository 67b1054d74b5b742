import ../camera { Camera }
import ../playing { bite, pour, water }
import ../roots
import ../things

// The sizes that the picture has at 390 by 780, with a mouse and with touch, and at 1280 by 768.
const phone: Vec2 = vec2(390, 492)
const touch_phone: Vec2 = vec2(390, 432)
const desktop: Vec2 = vec2(1280, 664)

test "at any size, and all through the flight, the bubbles are apart and in view" (
  width: u8,
  height: u8,
  rise: u8,
) {
  size = each(phone, touch_phone, desktop, vec2(280 + F32(width) * 12, 200 + F32(height) * 6))
  camera = Camera { aspect: size.x / size.y, skyward: F32(rise) / 255 }
  (perched, view) = (perches.of(camera, size.x), camera.view())
  for place, perch in perched {
    expect perched[..place].all(
      it => it.at.x < perch.at.x and (it.at - perch.at).length() > perch.radius * 2
    )
    expect perch.at.x.abs() + perch.radius < view.size.x / 2
    expect perch.at.y - perch.radius > view.top_left.y and perch.at.y + perch.radius < -30
  }
}

test "a bubble is over 74 pixels wide on an upright phone, as it is on a desktop" {
  size = each(phone, touch_phone, desktop)
  camera = Camera { aspect: size.x / size.y, skyward: each(0, 1) }
  expect perches.of(camera, size.x).all(it => it.radius * 2 * size.x / camera.view().size.x > 74)
}

test "through a heave, no bubble covers a face or the soil, and each trail leads to its own head" {
  set_time_limit(2m)
  var world = World(things.usual, 1)
  for x in [-70, 40, 85] { pour(edit world, vec2(F32(x), 25), 4) }

  world.choose(:mouse)
  for _ in 0..240 {
    world.step()
    for size in [phone, touch_phone, desktop] {
      perched = perches.of(Camera { aspect: size.x / size.y }, size.x)
      heads = Relative.all.map(relative => relatives.over_head(world, relative))
      for relative in Relative.all {
        perch = perched[Int(relative)]
        expect heads.all(head => head.y > perch.at.y + perch.radius)
        expect world.land.on_ground(perch.at.x).y > perch.at.y + perch.radius + 20

        beads = trail(world, relative, perched).map(bead => bead.center)
        expect perched.all(other => beads.all(bead => (bead - other.at).length() > other.radius))
        expect perched.min_by(it => (it.at - beads[0]).length()) == perch
        expect heads.min_by(head => (head - beads[beads.size - 1]).length()) == heads[Int(relative)]
      }
    }
  }
}

// Whether the bubble has this drawing in it, wherever it's placed.
fn shows(whole: [Shape], part: [Shape]) -> Bool {
  (all, some_of) = (whole.map(it => (it.paint, it.size)), part.map(it => (it.paint, it.size)))
  List
    .filled_by(all.size, start => start)
    .any(start => all[start..min(start + part.size, all.size)] == some_of)
}

fn ticks(world: World) -> List<Bool> {
  expect world.hopes.all(
    hope => shows(bubble(world, hope), tick) != shows(bubble(world, hope), cross)
  )
  world.hopes.map(hope => shows(bubble(world, hope), tick))
}

test "a bubble pictures its thing, says by its shape if that's dreaded, and is ticked while it's met" {
  var world = World(things.usual, 1)
  for hope in world.hopes {
    drawn = bubble(world, hope)
    expect Kind.all.filter(kind => shows(drawn, curios.drawing(kind, 0))) == [hope.kind]
    expect [burst, warning, cloud, heart].map(part => shows(drawn, part))
      == [hope.is_dread, hope.is_dread, not hope.is_dread, not hope.is_dread]
  }

  expect ticks(world) == [true, true, false, false, false, true, true]
  water(edit world, :clock)
  expect ticks(world) == [true, false, false, false, false, true, true]
  bite(edit world, roots.tail)
  expect ticks(world) == [false, true, false, false, false, false, true]
  expect drawing(World([:stone], 1), perches.of(Camera {}, 864)).is_empty()
}

test "just the things that are wanted or dreaded are marked, each with its own emblem" (seed: u32) {
  world = World(Kind.all, seed)
  drawn = marks(world, perches.of(Camera {}, 864))
  hoped_for = world.plant.things.filter_map(
    thing => world.hopes.first_where(it => it.kind == thing.kind).map(hope => (thing, hope))
  )
  expect drawn.size == hoped_for.sum(((_, hope)) => emblem(hope).size)
  for (thing, hope) in hoped_for {
    beside = drawn.filter(shape => thing.distance(shape.center) < 3.5)
    expect shows(beside, if hope.is_dread { warning } else { heart })
  }
}
