// Runs the book in the browser: it passes on the reader's orders, and draws a picture on each
// frame.
import browser
import gpu
import graphics
import shading { vec2 }
import storage
import ./art/paints { Edition, Paints }
import ./art/picture { Picture }
import ./book { Book, Order, Report }
import ./choices { Choices }
import ./rosettes
import ./things { Kind }

// A hidden tab gets no frames, so no more time than this may pass between two.
const longest_frame_seconds = 0.07

live kept = storage.slot("choices", choices.defaults, shows_notice: false)
live other_tabs = storage.watch(rosettes.prefix, on.outside_change: ask(:recall(rosettes.kept())))

// The page goes by its own copy, so neither a failed save nor another tab's changes this tale.
pub var chosen = @kept.value
live paints = Paints(@chosen.edition)

pub var has_gpu: Bool? = none
pub var report = Report {}
var was_gpu_lost = false
var screen: HTMLCanvasElement? = none
var orders: List<Order> = [:recall(rosettes.kept())]
pub var is_panel_open = false

// Whether "Bury and paint" has been open since the last frame. A press outside the panel closes it
// before the picture hears of that press, so the picture has to go by this.
var was_panel_open = false

pub fn show_on(canvas: HTMLCanvasElement) { @screen = canvas }

pub fn note_panel(is_open: Bool) {
  @is_panel_open = is_open
  if is_open { @was_panel_open = true }
}

// Returns whether a press on the picture is the one that closed the panel. The next one isn't, even
// if it comes in the same frame.
pub fn take_closing_press() -> Bool { replace(edit @was_panel_open, @is_panel_open) }

pub fn paint_in(edition: Edition) { keep(Choices { ..@chosen, edition }) }

pub fn tick(kind: Kind, is_wanted: Bool) {
  var ticked = @chosen.ticked.filter(other => other != kind)
  if is_wanted { ticked.push(kind) }
  rebury(Choices { ..@chosen, ticked })
}

// Buries a parcel with this on its label, or none if it's blank.
pub fn wrap_parcel(words: Str) { rebury(Choices { ..@chosen, parcel_label: words.trim() }) }

pub fn reseed(seed: u32) {
  ask(:reseed(seed))
  keep(Choices { ..@chosen, seed })
}

fn rebury(next: Choices) {
  if next.buried() != @chosen.buried() { ask(:bury(next.buried())) }
  ask(:relabel(next.parcel_label))
  keep(next)
}

fn keep(next: Choices) {
  if next == @chosen { return }
  @chosen = next
  @kept.set(next)
}

// Orders wait for the next frame, so that even the quickest tap isn't missed. While there's no
// picture to aim at, the pointer is taken away.
pub fn ask(order: Order) {
  @orders.push(
    if @has_gpu == false and order is :point(_) | :hold_back(_) {
      :withdraw(:interrupted)
    } else {
      order
    }
  )
}

// A browser may take its GPU away, as after a long sleep, and then have none for a while.
task find_gpu {
  loop {
    @has_gpu = await gpu.start()
    if @has_gpu == true {
      await gpu.lost()
      (@has_gpu, @was_gpu_lost) = (none, true)
    }

    await sleep(2s)
  }
}

task play {
  run while @screen is some(canvas)

  var book = Book(chosen: @chosen), picture: Picture? = none
  var last_frame = await Window.next_frame()
  loop {
    now = await Window.next_frame()
    seconds = min((now - last_frame) / 1000, longest_frame_seconds)
    last_frame = now
    @was_panel_open = @is_panel_open
    if replace(edit @was_gpu_lost, false) { picture = none }
    if @has_gpu == true {
      graphics.resize_to_display(canvas)
      book.resize(vec2(F32(max(canvas.client_width, 1)), F32(max(canvas.client_height, 1))))
    }

    // Without a GPU the book still takes orders, but its time stands still.
    for order in replace(edit @orders, []) { book.obey(order) }
    if @has_gpu == true { book.pass_time(seconds, is_panel_open: @is_panel_open) }
    earlier = replace(edit @report, book.report())
    if @report.earns_rosette and not earlier.earns_rosette { rosettes.keep(@report.seed) }
    if @report.seed != @chosen.seed { keep(Choices { ..@chosen, seed: @report.seed }) }
    if @has_gpu != true { continue }

    if picture is none { picture = Picture(book.world) }
    if edit picture is some(shown) {
      shown.write_label(@chosen.parcel_label)
      shown.update(book.world, F32(seconds))
      shown.draw(book.world, @paints, book.blankness, canvas)
    }
  }
}
