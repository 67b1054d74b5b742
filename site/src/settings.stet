// The panel for choosing the colors, and what's buried.
import icons { Icon }
import widgets/menus
import ./art/paints { Edition }
import ./choosing
import ./panel
import ./reader
import ./things

// What's in the two fields, which the reader may not have entered yet.
var typed_label = choosing.chosen.parcel_label
var typed_seed: u32? = none
var is_seed_edited = false

task follow_seed {
  restart on choosing.chosen.seed

  @typed_seed = choosing.chosen.seed
}

pub view Settings() {
  <menus.Popover popup_label="Bury and paint" popup_class="settings">
    view label() { <Icon name={icons.shovel}/>"Bury and paint" }
    <OpenPanel/>
  </menus.Popover>
}

view OpenPanel() {
  // A Popover doesn't say when it opens or closes, but it draws this view only while it's open.
  task follow_panel {
    panel.note_opened()
    on_exit(() => {
      // A press outside the panel removes a field before it can report its change.
      enter_fields()
      panel.note_closed()
    })

    // `on_exit` would run at once if the task ended, so it waits to be stopped as the view goes.
    await sleep(forever)
  }

  <Editions/>
  <Hoard/>
  <TypedFields/>
  <small>"Another seed, or other things to bury, starts the tale again."</small>
}

view Editions() {
  <fieldset>
    <legend>"Colours"</legend>
    for edition in Edition.all {
      <label>
        <input
          type="radio"
          name="edition"
          checked={choosing.chosen.edition == edition}
          on.change={choosing.paint_in(edition)}
        />
        {edition.title}
      </label>
    }
  </fieldset>
}

view Hoard() {
  <fieldset class="hoard">
    <legend>"Buried"</legend>
    for kind in things.usual {
      <label>
        <input
          type="checkbox"
          checked={choosing.chosen.ticked.has(kind)}
          on.change={choosing.set_buried(kind, checked)}
        />
        {kind.noun}
      </label>
    }
  </fieldset>
}

view TypedFields() {
  <label>
    "And a parcel of"
    <input
      maxlength="16"
      placeholder="a word, or an emoji"
      value={edit @typed_label}
      on.change={enter_fields()}
      on.keydown.escape={@typed_label = choosing.chosen.parcel_label}
    />
  </label>
  <label>
    "Seed"
    <input
      inputmode="numeric"
      value={edit @typed_seed}
      on.input={@is_seed_edited = true}
      on.change={enter_fields()}
      on.keydown.escape={(@typed_seed, @is_seed_edited) = (choosing.chosen.seed, false)}
    />
  </label>
}

fn enter_fields() {
  choosing.wrap_parcel(@typed_label)
  seed = @typed_seed else choosing.chosen.seed

  // The storyteller is about to leave this seed, so entering it asks for it again.
  is_encore = @is_seed_edited
    and @typed_seed is not none
    and reader.report.is_watching
    and reader.report.is_won
  if seed != choosing.chosen.seed or is_encore { choosing.reseed(seed) }
  (@typed_seed, @is_seed_edited) = (seed, false)
}
