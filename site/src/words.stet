// The story, the tally and the prompt. A mouse or the keys can't leave the picture without losing
// their preview, so they scroll the words from there.
import browser
import icons { Icon }
import ./easel
import ./panel
import ./reader

// This much of the words stays in view through each scroll, so that no line is skipped.
const overlap_pixels = 20.0

// A caption of more bytes than this gets smaller lettering, since the words' height is fixed. The
// story's set sentences are all shorter, but a preview or an ending can be three times as long.
const long_caption_bytes = 110

var frame: HTMLElement? = none
var caption: HTMLElement? = none

// Whether a mouse or the keys have a preview that's too long to show all at once.
var is_cut_off = false

task measure_preview {
  run while reader.report.is_pointing

  on_exit(() => @is_cut_off = false)
  loop {
    _ = await Window.next_frame()
    @is_cut_off = (@caption?.client_height else 0) > (@frame?.client_height else 0)
  }
}

// The watering is one passage, since its words change at every heave.
live passage = if reader.report.can_water { "" } else { reader.report.caption }

// Each passage is read from its start.
task rewind {
  restart on @passage

  if @frame is some(box) { box.scroll_top = 0 }
}

// Returns false if the wheel should zoom instead, as it does once the words can go no farther.
// Ctrl is how a trackpad reports a pinch.
pub fn scroll_by_wheel(event: PointerEvent) -> Bool {
  @is_cut_off and not event.ctrl and scroll(event.dy)
}

pub fn scroll_by_key(event: KeyEvent) {
  if panel.is_open or event.key is not "PageDown" | "PageUp" { return }
  event.prevent_default()
  _ = scroll(if event.key == "PageDown" { F64.max_value() } else { -F64.max_value() })
}

// Goes a page at most, and returns whether the words moved.
fn scroll(pixels: F64) -> Bool {
  box = @frame else return false
  (before, page) = (box.scroll_top, F64(box.client_height) - overlap_pixels)
  box.scroll_top = before + pixels.clamp(-page, page)
  box.scroll_top != before
}

pub view Prompt() {
  if reader.report.is_awaiting_tap {
    <p class="prompt" role="status">"Tap again to bite."</p>
  } else if @is_cut_off {
    <p class="prompt">"Scroll or Page Down to read on."</p>
  }
}

pub view Words() {
  <div class="words" on.mount={@frame = element}>
    <p
      class="caption"
      class.long={reader.report.caption.size > long_caption_bytes}
      on.mount={@caption = element}
    >
      if easel.has_gpu == false { "This page needs WebGPU." } else { {reader.report.caption} }
    </p>
    <div class="scores">
      <p class="tally">
        <span>{reader.report.tally}</span>
        if reader.report.tool == :mouse and not reader.report.is_won {
          <progress
            aria-label="How far the turnip is loosened"
            max="100"
            value={reader.report.percent_loosened}
          ></progress>
        }
      </p>
      <Rosettes/>
    </div>
  </div>
}

view Rosettes() {
  count = reader.report.rosette_count.with_noun("rosette", "rosettes")

  <p class="rosettes" class.won={reader.report.has_rosette} role="status">
    <Icon name={icons.award}/>
    if reader.report.has_rosette {
      "{count}, and this seed has one"
    } else {
      "{count}, none for this seed"
    }
  </p>
}
