// What the book does with the reader's pointer.
part of book

// A finger whose press is held back. `spots` has where it landed, and where it was at each step
// since, so that none of its water is lost.
data Touch { at: Vec2, spots: List<Vec2> }

// The mouse is neither sent nor called off, and only a press that was already down has poured.
spec fn is_undisturbed(now: World, before: World) -> Bool {
  now.mouse.target() == before.mouse.target()
    and (identical(now.water, before.water) or before.hand?.is_pressed == true)
}

fn Book.point(edit self, now: Pointer) {
  // The press that takes over is primed to bite nothing, and nor is one that follows no hand.
  claim if (old @teller is not none or old @world.hand is none) and now.is_pressed {
    @teller is none and @world.hand?.is_pressed == true and @world.primed is none
  }

  claim if now.is_pressed { is_undisturbed(@world, old @world) }

  has_stayed = @trail.follow(now, @size)
  if @teller is not none {
    if not now.is_pressed { return }
    @watch(false)  // The storyteller's preview goes with her.
  }

  // A pointer that stays on a preview keeps its place in the world, though it wobbles or the view
  // changes. Otherwise its click would take a new aim.
  if has_stayed and @world.aim is not none and @world.hand?.at is some(at) {
    return @world.point(Hand { at, is_pressed: now.is_pressed })
  }

  // Any other press begins with no preview.
  if now.is_pressed and @world.hand?.is_pressed == false { @world.point(none) }
  @world.point(Hand { at: @world.camera.to_world(now.at), is_pressed: now.is_pressed })
}

fn Book.hold_back(edit self, at: Vec2) {
  claim identical(@teller, old @teller) and is_undisturbed(@world, old @world)

  // A press that only aims does no harm, so it needn't wait.
  if @touch is none and @teller is none and @world.tool == :mouse { return @point(finger_on(at)) }

  if edit @touch is some(touch) { touch.at = at } else { @touch = Touch { at, spots: [at] } }
  if @teller is none and @world.tool == :can {
    @world.point(Hand { at: @world.camera.to_world(at) })
  }
}

// The finger that was held back is a press after all.
fn Book.press_with_touch(edit self) {
  // It begins with no preview, so it can't bite.
  claim if old @touch is not none { @teller is none and @world.primed is none }

  touch = @touch.take() else return
  @watch(false)
  @point(finger_on(touch.at))
  for spot in touch.spots { @world.pour(@world.camera.to_world(spot)) }
}

fn finger_on(at: Vec2) -> Pointer { Pointer { at, is_pressed: true, device: :finger } }

fn Book.withdraw(edit self) {
  @trail = Trail()
  if @teller is none { @world.point(none) }
}

fn Book.has_tapped_preview(self) -> Bool {
  last = @trail.last else return false
  last.device == :finger and not last.is_pressed and @teller is none and @world.aim is not none
}
