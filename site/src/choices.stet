// What the reader has chosen, which the browser keeps from one visit to the next.
import json { Json }
import ./art/paints { Edition }
import ./things { Kind }

pub data Choices { edition: Edition, ticked: List<Kind>, parcel_label: Text, seed: u32 }
Choices is Json

pub const defaults = Choices { edition: :gouache, ticked: things.usual, parcel_label: "", seed: 1 }

// There's a parcel just when there's something on its label.
pub fn Choices.buried(self) -> List<Kind> {
  Kind.all.filter(kind => if kind == :parcel {
    not @parcel_label.is_blank()
  } else {
    @ticked.has(kind)
  })
}

// Whatever is chosen reads back as it was kept.
pub proof fn survives_keeping(chosen: Choices) {
  claim json.try_decode<Choices>(json.encode(chosen)) == chosen
}
