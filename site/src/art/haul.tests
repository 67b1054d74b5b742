import ../playing { run }
import ../things { Kind, usual }

// On the first seed, the seedling holds the submarine, the chest and a stone.
fn after_losing_the_submarine() -> World {
  var world = World(usual, 1)
  world.choose(:mouse)
  for id in reverse 0..world.plant.joints.size {
    world.aim_at(id)
    if world.aim is some(aim) and aim.after.is_free() and aim.dropped == [:submarine] {
      world.nibble(id, :reader)
      break
    }
  }

  run(edit world, 10)
  world
}

fn shape_count(kinds: [Kind]) -> Int { kinds.sum(kind => curios.drawing(kind, 0).size) }

test "what has come up is drawn whole in the sky, and it alone leaves a hole" {
  world = after_losing_the_submarine()
  landed_shapes = shape_count([:chest, :stone])
  expect things(world).count(shape => shape.center.y < -10) == landed_shapes
  expect holes(world).size == landed_shapes
  expect holes(World(usual, 1)).is_empty()
}
