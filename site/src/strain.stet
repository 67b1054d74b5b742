// What a pull does to each root.
import shading { Vec2, saturate }
import ./land { Land }
import ./plant { Plant, long_ago, root_length }
import ./roots { RootId, tail }
import ./tug { Tug }

const shiver_speed = 75.0

// Each list has an item for each root. `girths` has the most load that it has ever carried, and
// `shivers_at` the time when the latest bite's shiver reaches it.
pub type Strain {
  pub readonly tautness: List<F32> = [],
  pub readonly taut_places: List<Vec2> = [],
  pub readonly girths: List<Int> = [],
  pub readonly shivers_at: List<F32> = [],
}

// A strand is drawn white once its tautness is 1. While the turnip is in, that has to mean that a
// bite there would free it.
pub spec fn Strain.is_true_of(self, tug: Tug) -> Bool {
  @tautness.size == tug.roots.all.size
    and (tug.is_free() or every id, tautness in @tautness { (tautness >= 1) == tug.is_enough(id) })
}

pub fn Strain.new(grown: Plant) -> Strain {
  var strain = Strain {}
  strain.update(grown)
  strain
}

pub fn Strain.update(edit self, grown: Plant) {
  claim @is_true_of(grown.tug)

  (loads, shortfall) = (grown.tug.loads(), grown.tug.shortfall())
  @tautness = loads.map(load => tautness_of(load, shortfall))
  @taut_places = straightened(grown, loads)
  @girths.grow_by(loads.size - @girths.size, 0)
  @shivers_at.grow_by(loads.size - @shivers_at.size, long_ago)
  for id, load in loads { @girths[id] = max(@girths[id], load) }
}

// A shiver runs from the bite back to the turnip, and out along every strand that it passes.
pub fn Strain.pluck(edit self, grown: Plant, bitten: RootId, time: F32) {
  all = grown.tug.roots.all
  var way_home = Set.of([tail]), next = bitten
  while next != tail {
    way_home.add(next)
    next = all[next].parent
  }

  for id, root in all {
    @shivers_at[id] = if way_home.has(id) {
      time + (grown.joints[bitten].from_tail - grown.joints[id].from_tail) / shiver_speed
    } else {
      @shivers_at[root.parent] + root_length / shiver_speed
    }
  }
}

// Stops the latest bite's shiver.
pub fn Strain.calm(edit self) { @shivers_at.fill(long_ago) }

// Where a root is seen while the family hauls.
pub fn Strain.place_of(self, root: RootId, grown: Plant, ground: Land) -> Vec2 {
  anchor = grown.joints[root].anchor
  ground.moved(anchor) + @taut_places[root] - anchor
}

// A root is as taut as a bite there is near to being enough. So 1 means that it would be, and every
// bite that falls short leaves the other strands tauter. Rounding never takes it up to 1.
fn tautness_of(load: Int, shortfall: Int) -> F32 {
  claim (result >= 1) == (load > 0 and load >= shortfall)

  needed = max(shortfall, 1)
  if load >= needed { 1 } else { min(F32(load) / F32(needed), 0.99999) }
}

// Where each joint lies once the kinks have been pulled out of its strand. That's midway between an
// average of the joints behind it and an average of those ahead. What's wound round a thing stays.
fn straightened(grown: Plant, loads: [Int]) -> List<Vec2> {
  all = grown.tug.roots.all
  var behind = grown.joints.map(joint => joint.at), ahead = grown.joints.map(joint => joint.at)
  for id in 1..all.size { behind[id] = behind[id].mix(behind[all[id].parent], 0.8) }
  for id in reverse 1..all.size {
    parent = all[id].parent
    share = F32(loads[id]) / F32(max(loads[parent], 1))
    ahead[parent] += (ahead[id] - grown.joints[parent].at) * (0.8 * share)
  }

  List.filled_by(all.size, id => {
    joint = grown.joints[id]
    freedom = saturate(joint.from_tail / 5) * saturate(1 - (joint.anchor - joint.at).length() / 3)
    joint.at.mix(behind[id].mix(ahead[id], 0.5), if all[id].is_living { freedom } else { 0 })
  })
}
