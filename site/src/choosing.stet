// The reader's choices in this tab. Each is passed on to the book, and kept in the browser.
import storage
import ./art/paints { Edition }
import ./choices { Choices }
import ./orders
import ./things { Kind }

live kept = storage.slot("choices", choices.defaults, shows_notice: false)

// The page goes by its own copy, so neither a failed save nor another tab's changes this tale.
pub var chosen = @kept.value

pub fn paint_in(edition: Edition) { keep(Choices { ..@chosen, edition }) }

pub fn set_buried(kind: Kind, is_buried: Bool) {
  var ticked = @chosen.ticked.filter(other => other != kind)
  if is_buried { ticked.push(kind) }
  rebury(Choices { ..@chosen, ticked })
}

// Buries a parcel with this on its label, or none if it's blank.
pub fn wrap_parcel(words: Str) { rebury(Choices { ..@chosen, parcel_label: words.trim() }) }

pub fn reseed(seed: u32) {
  orders.ask(:reseed(seed))
  keep(Choices { ..@chosen, seed })
}

// The book turns to another seed by itself, or for "Plant another".
pub fn note_seed(seed: u32) {
  if seed != @chosen.seed { keep(Choices { ..@chosen, seed }) }
}

fn rebury(next: Choices) {
  if next.buried() != @chosen.buried() { orders.ask(:bury(next.buried())) }
  orders.ask(:relabel(next.parcel_label))
  keep(next)
}

fn keep(next: Choices) {
  if next == @chosen { return }
  @chosen = next
  @kept.set(next)
}
