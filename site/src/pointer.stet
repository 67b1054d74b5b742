// The reader's pointer on the screen, and whether it's staying in one place.
import shading { Vec2 }

// These are in pixels. A press can `wobble` this far without sliding, and one that comes down
// within `reach` of where the pointer was counts as being there. For a finger, that's a fingertip.
pub table Device | wobble: F32 | reach: F32 {
  mouse          | 4.0         | 4.0
  finger         | 10.0        | 22.0
  keys           | 0.0         | 0.0
}

// `at` runs from (0, 0) to (1, 1) across the picture.
pub data Pointer { at: Vec2, is_pressed: Bool, device: Device = :mouse }

// Why the pointer is taken away. That isn't letting go, so it never bites.
// - `interrupted`: the browser has canceled a touch, or the picture has lost the focus or its GPU.
// - `left_the_picture`: a finger does this whenever it lifts, and its preview has to stay for the
//   next tap.
// - `began_a_pinch`: a second finger has landed, so one that was held back was never a press.
pub table Withdrawal | confirms_held_finger: Bool | keeps_tapped_preview: Bool {
  interrupted        | true                       | false
  left_the_picture   | true                       | true
  began_a_pinch      | false                      | false
}

// `pressed_at` is where a press began, until it slides or is let go.
pub type Trail { pub readonly last: Pointer? = none, pressed_at: Vec2? = none }

pub fn Trail.new() -> Trail { Trail {} }

// Returns whether the pointer has stayed where it was, or near enough. `size` is the picture's, in
// pixels.
pub fn Trail.follow(edit self, now: Pointer, size: Vec2) -> Bool {
  before = replace(edit @last, now)
  if now.is_pressed and before?.is_pressed != true {
    @pressed_at = now.at
    was = before else return false

    // A finger's first tap is a fresh one, wherever the mouse is resting.
    if now.device == :finger and was.device != :finger { return false }
    return ((now.at - was.at) * size).length() <= now.device.reach
  }

  is_wobble = @pressed_at is some(start) and ((now.at - start) * size).length() <= now.device.wobble
  if not (is_wobble and now.is_pressed) { @pressed_at = none }
  is_wobble or now.at == before?.at
}
