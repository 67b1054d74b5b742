// Water on its way from the can to the roots. It falls through the air and seeps through the soil.
import shading { Vec2, vec2 }
import ./dice { Dice }
import ./field { Field }
import ./plot
import ./things { Thing }

const gravity = 70.0

// Underground, a drop moves at its own `seep` velocity, for `seconds_left`.
pub data Drop { at: Vec2, velocity: Vec2, seep: Vec2, seconds_left: F32 }

pub type Water { pub readonly drops: List<Drop> = [], pub readonly wetness: Field = Field() }

pub fn Water.new() -> Water { Water {} }

// Water from above soaks to any depth. Water that's dribbled underground spreads around that place.
pub fn Water.pour(edit self, spout: Vec2, edit dice: Dice) {
  is_from_above = spout.y < plot.ground_at(spout.x)
  @drops.push(Drop {
    at: spout + dice.in_circle(0.7),
    velocity: vec2(-3, 5) + dice.in_circle(7),
    seep: if is_from_above {
      vec2(0, 16) + dice.in_circle(4)
    } else {
      vec2(0, 2) + dice.in_circle(11)
    },
    seconds_left: if is_from_above { dice.between(0.15, 3.4) } else { dice.between(0.8, 1.3) },
  })
}

// Moves the drops, and returns the places where some have come to rest.
pub fn Water.step(edit self, buried: [Thing], seconds: F32) -> List<Vec2> {
  @wetness.fade(seconds / 16)
  for edit drop in @drops {
    if drop.at.y < plot.ground_at(drop.at.x) {
      drop.velocity.y += gravity * seconds
    } else {
      drop.soak(buried, seconds)
      @wetness.mark(drop.at, 2.5)
    }

    drop.at += drop.velocity * seconds
  }

  settled = @drops.filter(drop => drop.has_settled()).map(drop => drop.at)
  @drops.retain(drop => not drop.has_settled())
  settled
}

fn Drop.has_settled(self) -> Bool { @seconds_left <= 0 or @at.y > plot.depth }

fn Drop.soak(edit self, buried: [Thing], seconds: F32) {
  @seconds_left -= seconds
  @velocity = @velocity.mix(@seep, seconds * 12)

  // Water runs round whatever is buried.
  for thing in buried {
    if (thing.at - @at).length() < thing.reach() and thing.distance(@at) < 0.2 {
      @at += thing.outward(@at) * min(0.2 - thing.distance(@at), 0.5)
    }
  }
}
