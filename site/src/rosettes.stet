// Keeps rosettes in the browser. Each has a key of its own that's only ever set, so two tabs can't
// undo each other's, even if they save at the same moment.
import storage
import ./orders

const prefix = "rosette/"
const mark = "won"

task recall_earlier_visits { recall() }

live other_tabs = storage.watch(prefix, on.outside_change: recall())

fn recall() { orders.ask(:recall(kept())) }

fn key_of(seed: u32) -> Text { "{prefix}{seed}" }

// If this fails, the book still has the rosette for the rest of the visit.
pub fn keep(seed: u32) { _ = Storage.set(:local, key_of(seed), mark) }

// The seeds whose rosettes are kept, and aren't damaged.
fn kept() -> List<u32> {
  Storage.keys(:local).filter_map(key => {
    seed = try u32.of(try (try key.strip_prefix(prefix)).to_int())
    if Storage.get(:local, key_of(seed)) == mark { seed } else { none }
  })
}
