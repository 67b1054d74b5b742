// The picture's canvas. One pointer waters or nibbles, and two fingers, a wheel or keys zoom.
// presses.stet follows a press from here to its end.
import browser
import shading { Vec2, saturate, vec2 }
import extra/gestures { Motion }
import ./camera { Pinch }
import ./easel
import ./orders
import ./panel
import ./pointer { Device, Pointer, Withdrawal }
import ./words

// Two fingers that land within this time of each other are a pinch. A slower one begins as a press.
const pinch_limit = 200ms

// All that are down, which is how a pinch is known.
var pointers = gestures.Pointers()

// The one that the book is told about. The keys steer it from wherever it was left.
var pointer = Pointer { at: vec2(0.5, 0.75), is_pressed: false }

pub view Plate() {
  <canvas
    role="img"
    aria-label="Seven relatives pull at a turnip, whose roots spread through a cutaway of the countryside. The arrow keys move the can or the mouse, Space pours, aims or bites, plus and minus zoom, and Page Down and Page Up scroll the story."
    tabindex="0"
    on.mount={easel.show_on(element)}
    on.pointerdown={if event.button == 0 { press(event) }}
    on.pointermove={move(event)}
    on.pointerup={lift(event)}
    on.pointercancel={
      @pointers.cancel(event)
      withdraw(:interrupted)
    }
    on.pointerleave={withdraw(:left_the_picture)}
    on.blur={withdraw(:interrupted)}
    on.wheel.prevent={
      if not words.scroll_by_wheel(event) { zoom(gestures.wheel(event, always_zooms: true), event) }
    }
    on.keydown={zoom_by_key(event)}
    on.keydown.left.prevent={nudge(vec2(-0.01, 0))}
    on.keydown.right.prevent={nudge(vec2(0.01, 0))}
    on.keydown.up.prevent={nudge(vec2(0, -0.02))}
    on.keydown.down.prevent={nudge(vec2(0, 0.02))}
    on.keydown.space.prevent={if not event.repeat { point(@pointer.at, true, :keys) }}
    on.keyup={if event.key == " " { point(@pointer.at, false, :keys) }}
  ></canvas>
}

fn point(at: Vec2, is_pressed: Bool, device: Device) {
  @pointer = Pointer { at, is_pressed, device }
  if not is_pressed { wait_for_pinch.stop() }
  orders.ask(if wait_for_pinch.running { :hold_back(at) } else { :point(@pointer) })
}

// A finger is held back for as long as this runs. If it's still down and alone then, it's a press.
action wait_for_pinch() {
  restart if running

  await sleep(pinch_limit)
  if @pointer.is_pressed { orders.ask(:point(@pointer)) }
}

fn withdraw(cause: Withdrawal) {
  @pointer.is_pressed = false
  orders.ask(:withdraw(cause))
}

fn press(event: PointerEvent) {
  @pointers.press(event)
  if @pointers.count() > 1 { return withdraw(:began_a_pinch) }

  // The press that closes the panel does nothing else.
  if panel.take_closing_press() { return }
  if event.touch { wait_for_pinch() }
  point(share(event.x, event.y, event), true, device_of(event))
}

fn move(event: PointerEvent) {
  motion = @pointers.move(event)
  if @pointers.count() > 1 {
    if motion is some(pinch) { zoom(pinch, event) }
    return
  }

  // A finger that closed the panel, or is left over from a pinch, doesn't aim.
  if event.touch and not @pointer.is_pressed { return }
  point(share(event.x, event.y, event), @pointer.is_pressed, device_of(event))
}

fn lift(event: PointerEvent) {
  @pointers.lift(event)
  if @pointer.is_pressed { point(@pointer.at, false, device_of(event)) }
}

// A pen may not hover, so it needs a second tap as a finger does.
fn device_of(event: PointerEvent) -> Device {
  if event.touch or event.pen { :finger } else { :mouse }
}

fn nudge(by: Vec2) {
  point((@pointer.at + by).map(saturate), @pointer.is_pressed, :keys)
}

fn zoom(motion: Motion, event: PointerEvent) {
  to = share(motion.x, motion.y, event)
  orders.ask(:zoom(Pinch {
    from: to - share(motion.dx, motion.dy, event),
    to,
    scale: F32(motion.scale),
  }))
}

// Like a wheel, the keys zoom about the pointer. The arrows steer it, so they don't pan.
fn zoom_by_key(event: KeyEvent) {
  motion = gestures.key(event, 1, 1) else return
  orders.ask(:zoom(Pinch { from: @pointer.at, to: @pointer.at, scale: F32(motion.scale) }))
}

// Converts pixels to a share of the canvas's size.
fn share(x: F64, y: F64, event: PointerEvent) -> Vec2 {
  vec2(F32(x / max(event.width, 1)), F32(y / max(event.height, 1)))
}
