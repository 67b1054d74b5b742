// Whether "Bury and paint" is open. settings.stet has what's in it.

pub var is_open = false

// Whether it has been open since the last frame. A press outside the panel closes it before the
// picture hears of that press, so the picture has to go by this.
var was_open = false

pub fn note_opened() { (@is_open, @was_open) = (true, true) }

pub fn note_closed() { @is_open = false }

pub fn begin_frame() { @was_open = @is_open }

// Returns whether a press on the picture is the one that closed the panel. The next one isn't, even
// if it comes in the same frame.
pub fn take_closing_press() -> Bool { replace(edit @was_open, @is_open) }
