// One telling of the tale. It's all plain values, and knows nothing of the page or the GPU.
import shading { Vec2, mix, vec2 }
import ./camera { Camera }
import ./dice { Dice }
import ./plant { Plant }
import ./plot
import ./land { Land }
import ./family { Family }
import ./water { Water }
import ./things { Kind }

pub const step_seconds = 1.0 / 60.0
const steps_per_spurt = 5

// Where the pointer is, in the world's units.
pub data Hand { at: Vec2, is_pressed: Bool = false }

pub type World {
  pub readonly land: Land = Land(),
  pub readonly family: Family = Family(),
  pub readonly water: Water = Water(),
  pub readonly hand: Hand? = none,
  pub readonly can_tilt: F32 = 0,
  pub readonly plant: Plant,
  pub readonly cottage_x: F32,
  pub camera: Camera = Camera {},
  pub readonly time: F32 = 0,
  steps: Int = 0,
  dice: Dice,
}

pub fn World.new(buried: [Kind], seed: Int) -> World {
  var dice = Dice(seed), seedling = Plant(things.bury(buried, seed))

  // It rained last night, so the tale opens with a few roots already grown.
  for shower in 0..70 {
    spread = min(F32(shower) * 0.8 + 12, 24)
    if shower < 50 {
      for _ in 0..4 {
        seedling.water(plot.tail_tip + vec2(0, 14) + dice.in_circle(spread) * vec2(1, 0.65))
      }
    }

    seedling.spurt(-10)
  }

  World { plant: seedling, cottage_x: things.cottage_x(seed), dice }
}

pub fn World.point(edit self, hand: Hand?) { @hand = hand }

pub fn World.step(edit self) {
  @steps += 1
  @time = F32(@steps) * step_seconds
  @family.step(@time, false)
  @water_the_plot()
  if @steps % steps_per_spurt == 0 {
    @plant.spurt(@time)
    @land.thread(@plant)
  }

  @land.step(@family.effort, step_seconds)
}

fn World.water_the_plot(edit self) {
  @can_tilt = mix(@can_tilt, if @hand?.is_pressed == true { 1 } else { 0 }, 0.2)
  if @hand is some(hand) and hand.is_pressed {
    for _ in 0..2 { @water.pour(@land.rest_of(hand.at), edit @dice) }
  }

  for place in @water.step(@plant.things, step_seconds) { @plant.water(place) }
}
