// Why the reader never bites blind, or presses for nothing. The page doesn't call these: each is
// one whole press, written out so that there can be a claim about it from beginning to end.
import shading { Vec2 }
import ./world { Hand, World }

pub type Meanwhile = move(to: Vec2) | wait

pub fn press(edit world: World, down: Vec2, meanwhile: [Meanwhile], up: Vec2) {
  require world.tool == :mouse and world.hand?.is_pressed != true

  // If the mouse is going to bite, it's the root that a hand was already previewing, and still is.
  claim if world.mouse.target() is some(root) {
    old world.hand is not none and old world.aim?.root == root and world.aim?.root == root
  }

  world.point(Hand { at: down, is_pressed: true })
  for event in meanwhile {
    invariant world.tool == :mouse and world.hand?.is_pressed == true
    invariant world.primed is none
      or (old world.hand is not none and world.primed == old world.aim?.root)

    match event {
      :move(at) => world.point(Hand { at, is_pressed: true })
      :wait => world.step()
    }
  }

  world.point(Hand { at: up })
}

// This press is over before the tale takes a step. It's let go, or the pointer is taken away.
pub fn dribble(edit world: World, down: Vec2, moves: [Vec2], up: Vec2?) {
  require world.tool == :can and not world.is_won() and world.hand?.is_pressed != true
  claim world.water.drops.size > old world.water.drops.size

  world.point(Hand { at: down, is_pressed: true })
  for at in moves { world.point(Hand { at, is_pressed: true }) }
  world.point(up.map(at => Hand { at }))
}
