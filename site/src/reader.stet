// Runs the book in the browser, a frame at a time, and reports on it to the rest of the page.
import ./art/paints { Paints }
import ./art/picture { Picture }
import ./book { Book, Report }
import ./choosing
import ./easel
import ./orders
import ./panel
import ./rosettes

// A hidden tab gets no frames, so no more time than this may pass between two.
const longest_frame_seconds = 0.07

pub var report = Report {}
live paints = Paints(choosing.chosen.edition)

task play {
  run while easel.canvas is some(canvas)

  var book = Book(chosen: choosing.chosen), picture: Picture? = none
  var last_frame = await Window.next_frame()
  loop {
    now = await Window.next_frame()
    seconds = min((now - last_frame) / 1000, longest_frame_seconds)
    last_frame = now
    panel.begin_frame()
    if easel.has_gpu == true {
      book.resize(easel.fit(canvas))
      orders.carry_out(edit book)
      book.pass_time(seconds, is_panel_open: panel.is_open)
      publish(book.report())
      easel.draw(edit picture, book, choosing.chosen.parcel_label, @paints, F32(seconds), canvas)
    } else {
      // The book still takes orders, but its time stands still.
      orders.carry_out(edit book)
      publish(book.report())
    }
  }
}

// Shows the report, and has the browser keep a new rosette or seed.
fn publish(take latest: Report) {
  earlier = replace(edit @report, latest)
  if @report.earns_rosette and not earlier.earns_rosette { rosettes.keep(@report.seed) }
  choosing.note_seed(@report.seed)
}
