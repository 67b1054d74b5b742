// The root that the pointer has picked out, and what a bite there would do.
import shading { Vec2, sqrt }
import ./land { Land }
import ./plant { Plant }
import ./roots { RootId }
import ./strain { Strain }
import ./things { Kind, Thing }
import ./tug { Tug }

const reach = 3.5

// `after` is a copy of the rules' own state, with the bite made. `dropped` is what it no longer
// holds.
pub data Aim { root: RootId, after: Tug, dropped: List<Kind> }

pub spec fn Aim.is_true_of(self, tug: Tug, buried: [Thing]) -> Bool {
  @root < tug.roots.all.size
    and @after == tug.after_bite(@root)
    and @dropped
      == range_list(0, buried.size)
        .filter(id => tug.roots.holds(id) and not @after.roots.holds(id))
        .map(id => buried[id].kind)
}

pub fn Aim.new(grown: Plant, root: RootId) -> Aim {
  claim result.root == root and result.is_true_of(grown.tug, grown.things)

  after = grown.tug.after_bite(root)
  var dropped = List<Kind>()
  for id, thing in grown.things {
    if grown.tug.roots.holds(id) and not after.roots.holds(id) { dropped.push(thing.kind) }
  }

  Aim { root, after, dropped }
}

// There's nothing to foretell of a dead root, or once the turnip is out.
pub fn foretell(grown: Plant, root: RootId?) -> Aim? {
  claim result?.root == if root is some(id) and grown.tug.can_bite(id) { root } else { none }
  claim if result is some(aim) { aim.is_true_of(grown.tug, grown.things) }

  id = try root
  if grown.tug.can_bite(id) { Aim(grown, id) } else { none }
}

// The living root that's drawn nearest to the pointer. A taut one wins over a slack one beside it.
pub fn root_near(pointer: Vec2, grown: Plant, strained: Strain, ground: Land) -> RootId? {
  rest = ground.rest_of(pointer)
  var best: RootId? = none, least: F32 = reach
  for id, joint in grown.joints {
    if (joint.at - rest).length_squared() > 144 or not grown.tug.roots.is_living(id) { continue }
    distance =
      (strained.place_of(id, grown, ground) - pointer).length() - sqrt(strained.tautness[id]) * 1.6
    if distance < least { (best, least) = (id, distance) }
  }

  best
}
