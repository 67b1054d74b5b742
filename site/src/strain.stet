// What a pull does to each root.
import shading { Vec2, saturate }
import ./plant { Plant }

// A root is as taut as a bite there is near to being enough. So 1 means that it would be, and every
// bite that falls short leaves the other strands tauter.
pub fn tautness(load: Int, shortfall: Int) -> F32 { saturate(F32(load) / F32(max(shortfall, 1))) }

// Where each joint lies once the kinks have been pulled out of its strand. That's midway between an
// average of the joints behind it and an average of those ahead. What's wound round a thing stays.
pub fn straightened(grown: Plant, loads: [Int]) -> List<Vec2> {
  all = grown.tug.roots.all
  var behind = grown.joints.map(joint => joint.at), ahead = grown.joints.map(joint => joint.at)
  for id in 1..all.size { behind[id] = behind[id].mix(behind[all[id].parent], 0.8) }
  for id in reverse 1..all.size {
    parent = all[id].parent
    share = F32(loads[id]) / F32(max(loads[parent], 1))
    ahead[parent] += (ahead[id] - grown.joints[parent].at) * (0.8 * share)
  }

  List.filled_by(all.size, id => {
    joint = grown.joints[id]
    freedom = saturate(joint.from_tail / 5) * saturate(1 - (joint.anchor - joint.at).length() / 3)
    joint.at.mix(behind[id].mix(ahead[id], 0.5), if all[id].is_living { freedom } else { 0 })
  })
}

expect tautness(10, 40) == 0.25 and tautness(10, 20) == 0.5 and tautness(30, 20) == 1

test "a pull shortens a strand, and leaves it joined to the turnip" {
  var grown = Plant([])
  grown.water(shading.vec2(90, 40))
  for _ in 0..200 { grown.spurt(0) }
  places = straightened(grown, grown.tug.loads())
  var length: F32 = 0
  for id in 1..places.size { length += (places[id] - places[id - 1]).length() }
  expect places[0] == grown.joints[0].at
  expect 88 < length < grown.joints[places.size - 1].from_tail - 5
}
