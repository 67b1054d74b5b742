// The root that the pointer has picked out, and what a bite there would do.
import shading { Vec2, sqrt }
import ./land { Land }
import ./plant { Plant }
import ./roots { RootId }
import ./strain { Strain }
import ./things { Kind }
import ./tug { Tug }

const reach = 3.5

// `after` is a copy of the rules' own state, with the bite made. `dropped` is what it no longer
// holds.
pub data Aim { root: RootId, after: Tug, dropped: List<Kind> }

pub fn Aim.new(grown: Plant, root: RootId) -> Aim {
  after = grown.tug.after_bite(root)
  var dropped = List<Kind>()
  for id, thing in grown.things {
    if grown.tug.roots.holds(id) and not after.roots.holds(id) { dropped.push(thing.kind) }
  }

  Aim { root, after, dropped }
}

// The living root that's drawn nearest to the pointer. A taut one wins over a slack one beside it.
pub fn root_near(pointer: Vec2, grown: Plant, strained: Strain, ground: Land) -> RootId? {
  rest = ground.rest_of(pointer)
  var best: RootId? = none, least: F32 = reach
  for id, joint in grown.joints {
    if (joint.at - rest).length_squared() > 144 or not grown.tug.roots.is_living(id) { continue }
    distance =
      (strained.place_of(id, grown, ground) - pointer).length() - sqrt(strained.tautness[id]) * 1.6
    if distance < least { (best, least) = (id, distance) }
  }

  best
}
