// One press on the picture, from landing to letting go.
//
// 1. It lands. plate.stet hears the browser, and orders `:point` for each press, move and release.
//    A finger may yet be the first of a pinch, so for 200 ms it orders `:hold_back` instead. Until
//    that's settled, `held_finger` remembers where the finger has been.
// 2. It counts. Unless a pinch begins, a held finger is confirmed by the next `:point`,
//    `:withdraw` or change of tool, and its water catches up. A press that counts takes over from
//    the storyteller.
// 3. It's placed. `trail` tells a wobble from a move, and `Book.point` turns the place on the
//    screen into the world's `hand`, which stays put on a preview through a wobble or a zoom.
// 4. It's held. `World.point` does the rest. The can pours at each step, and `unwatered` makes sure
//    of one pour if the press is over before then. With the mouse, the root that was previewed
//    before the press is `primed`, until the hand moves.
// 5. It ends. Letting go sends the mouse to the primed root, or else calls her off. `:withdraw`
//    takes the pointer away and does neither, for one of the causes in pointer.stet.
//
// pressing.stet proves what steps 4 and 5 come to, for a whole press.
part of book

// `spots` has where it landed, and where it was at each step since, so that none of its water is
// lost.
data HeldFinger { at: Vec2, spots: List<Vec2> }

fn HeldFinger.note_step(edit self) { @spots.push(@at) }

fn finger_on(at: Vec2) -> Pointer { Pointer { at, is_pressed: true, device: :finger } }

// The mouse is neither sent nor called off, and only a press that was already down has poured.
spec fn is_undisturbed(now: World, before: World) -> Bool {
  now.mouse.target() == before.mouse.target()
    and (identical(now.water, before.water) or before.hand?.is_pressed == true)
}

fn Book.hold_back(edit self, at: Vec2) {
  claim identical(@teller, old @teller) and is_undisturbed(@world, old @world)

  // A press that only aims does no harm, so it needn't wait.
  if @held_finger is none and @teller is none and @world.tool == :mouse {
    return @point(finger_on(at))
  }

  if edit @held_finger is some(finger) {
    finger.at = at
  } else {
    @held_finger = HeldFinger { at, spots: [at] }
  }

  // The can follows the finger, but doesn't pour yet.
  if @teller is none and @world.tool == :can {
    @world.point(Hand { at: @world.camera.to_world(at) })
  }
}

// If a finger was held back, it's a press after all.
fn Book.confirm_held_finger(edit self) {
  // It begins with no preview, so it can't bite.
  claim if old @held_finger is not none { @teller is none and @world.primed is none }

  finger = @held_finger.take() else return
  @watch(false)
  @point(finger_on(finger.at))
  for spot in finger.spots { @world.pour(@world.camera.to_world(spot)) }
}

fn Book.follow(edit self, now: Pointer) {
  @confirm_held_finger()
  @point(now)
}

fn Book.point(edit self, now: Pointer) {
  // The press that takes over is primed to bite nothing, and nor is one that follows no hand.
  claim if (old @teller is not none or old @world.hand is none) and now.is_pressed {
    @teller is none and @world.hand?.is_pressed == true and @world.primed is none
  }

  claim if now.is_pressed { is_undisturbed(@world, old @world) }

  has_stayed = @trail.follow(now, @size)
  if @teller is not none {
    if not now.is_pressed { return }
    @watch(false)  // The storyteller's preview goes with her.
  }

  // A pointer that stays on a preview keeps its place in the world, though it wobbles or the view
  // changes. Otherwise its click would take a new aim.
  if has_stayed and @world.aim is not none and @world.hand?.at is some(at) {
    return @world.point(Hand { at, is_pressed: now.is_pressed })
  }

  // Any other press begins with no preview.
  if now.is_pressed and @world.hand?.is_pressed == false { @world.point(none) }
  @world.point(Hand { at: @world.camera.to_world(now.at), is_pressed: now.is_pressed })
}

fn Book.withdraw(edit self, cause: Withdrawal) {
  if cause.confirms_held_finger { @confirm_held_finger() } else { @held_finger = none }
  if cause.keeps_tapped_preview and @has_tapped_preview() { return }

  @trail = Trail()
  if @teller is none { @world.point(none) }
}

// Whether a finger has called up a preview, and lifted.
fn Book.has_tapped_preview(self) -> Bool {
  last = @trail.last else return false
  last.device == :finger and not last.is_pressed and @teller is none and @world.aim is not none
}

// Whether a mouse or the keys have a preview.
fn Book.has_pointed_preview(self) -> Bool {
  @teller is none and @world.aim is not none and @trail.last?.device != :finger
}
