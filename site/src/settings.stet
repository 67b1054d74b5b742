// The panel for choosing the colors, and what's buried.
import icons { Icon }
import widgets/menus
import ./art/paints { Edition }
import ./reader
import ./things

// What's in the two fields, which the reader may not have entered yet.
var typed_label = reader.chosen.parcel_label
var typed_seed: u32? = none
var is_seed_edited = false

task follow_seed {
  restart on reader.chosen.seed

  @typed_seed = reader.chosen.seed
}

pub view Settings() {
  <menus.Popover popup_label="Bury and paint" popup_class="settings">
    view label() { <Icon name={icons.shovel}/>"Bury and paint" }
    <Editions/>
    <Hoard/>
    <TypedFields/>
    <small>"Another seed, or other things to bury, starts the tale again."</small>
  </menus.Popover>
}

view Editions() {
  <fieldset>
    <legend>"Colours"</legend>
    for edition in Edition.all {
      <label>
        <input
          type="radio"
          name="edition"
          checked={reader.chosen.edition == edition}
          on.change={reader.paint_in(edition)}
        />
        {edition.title}
      </label>
    }
  </fieldset>
}

view Hoard() {
  <fieldset class="hoard">
    <legend>"Buried"</legend>
    for kind in things.usual {
      <label>
        <input
          type="checkbox"
          checked={reader.chosen.ticked.has(kind)}
          on.change={reader.tick(kind, checked)}
        />
        {kind.noun}
      </label>
    }
  </fieldset>
}

view TypedFields() {
  task follow_panel {
    reader.note_panel(is_open: true)
    on_exit(() => {
      // A press outside the panel removes a field before it can report its change.
      enter_fields()
      reader.note_panel(is_open: false)
    })

    loop { await sleep(24h) }
  }

  <label>
    "And a parcel of"
    <input
      maxlength="16"
      placeholder="a word, or an emoji"
      value={edit @typed_label}
      on.change={enter_fields()}
      on.keydown.escape={@typed_label = reader.chosen.parcel_label}
    />
  </label>
  <label>
    "Seed"
    <input
      inputmode="numeric"
      value={edit @typed_seed}
      on.input={@is_seed_edited = true}
      on.change={enter_fields()}
      on.keydown.escape={(@typed_seed, @is_seed_edited) = (reader.chosen.seed, false)}
    />
  </label>
}

fn enter_fields() {
  reader.wrap_parcel(@typed_label)
  seed = @typed_seed else reader.chosen.seed

  // The storyteller is about to leave this seed, so entering it asks for it again.
  is_encore = @is_seed_edited
    and @typed_seed is not none
    and reader.report.is_watching
    and reader.report.is_won
  if seed != reader.chosen.seed or is_encore { reader.reseed(seed) }
  (@typed_seed, @is_seed_edited) = (seed, false)
}
