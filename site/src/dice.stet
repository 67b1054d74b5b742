// Random numbers that a seed repeats, in the forms that the world uses.
import math { tau }
import random
import shading { Vec2, direction, mix, sqrt }

pub type Dice { source: random.Rng }

pub fn Dice.new(seed: Int) -> Dice { Dice { source: random.new(seed) } }

pub fn Dice.between(edit self, low: F32, high: F32) -> F32 { mix(low, high, F32(@source.float())) }

pub fn Dice.chance(edit self, probability: F32) -> Bool { @between(0, 1) < probability }

pub fn Dice.in_circle(edit self, radius: F32) -> Vec2 {
  angle = @between(0, tau)
  direction(angle) * (sqrt(@between(0, 1)) * radius)
}
