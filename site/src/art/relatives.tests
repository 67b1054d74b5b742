import ../playing { bite, land_all, run, water }
import ../roots
import ../things { Kind }

// Each relative's mood, and whether they leave the ground in the next two seconds.
fn reactions(edit world: World) -> List<(Mood, Bool)> {
  run(edit world, 8)
  var seen = Relative.all.map(relative => (tumble(world, relative).mood, false))
  for _ in 0..120 {
    world.step()
    for relative in Relative.all {
      if tumble(world, relative).feet.y < world.land.on_ground(relative.x).y - 2 {
        seen[Int(relative)].1 = true
      }
    }
  }

  seen
}

const cheers: (Mood, Bool) = (:overjoyed, true)
const sulks: (Mood, Bool) = (:sulking, false)

test "at a bare turnip, the two who dreaded something jump for joy, and the other five sulk" {
  var world = World(things.usual, 1)
  bite(edit world, roots.tail)
  expect reactions(edit world) == [sulks, cheers, sulks, sulks, sulks, sulks, cheers]
}

test "anyone without a hope cheers, and a dreaded spoon gives Uncle a fright" {
  var world = World([:cellar, :parcel, :spoon], 1)
  for kind in [Kind.cellar, :parcel] { water(edit world, kind) }
  has_spoon = each(false, true)
  if has_spoon { water(edit world, :spoon) }
  land_all(edit world)
  uncle = if has_spoon { (Mood.frightened, false) } else { cheers }
  expect reactions(edit world) == [cheers, cheers, uncle, cheers, cheers, cheers, cheers]
}
