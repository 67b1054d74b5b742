// The panel for choosing the colors, and what's buried.
import icons { Icon }
import widgets/menus
import ./art/paints { Edition }
import ./reader
import ./things

pub view Settings() {
  <menus.Popover popup_label="Bury and paint" popup_class="settings">
    view label() { <Icon name={icons.shovel}/>"Bury and paint" }
    <Editions/>
    <Hoard/>
    <label>
      "And a parcel of"
      <input
        maxlength="16"
        placeholder="a word, or an emoji"
        value={reader.parcel_label}
        on.change={reader.wrap_parcel(value)}
      />
    </label>
    <label>
      "Seed"
      <input inputmode="numeric" value={reader.report.seed} on.change={reader.ask(:reseed(value))}/>
    </label>
    <small>"Another seed, or other things to bury, starts the tale again."</small>
  </menus.Popover>
}

view Editions() {
  <fieldset>
    <legend>"Colours"</legend>
    for edition in Edition.all {
      <label>
        <input
          type="radio"
          name="edition"
          checked={reader.edition == edition}
          on.change={reader.paint_in(edition)}
        />
        {edition.title}
      </label>
    }
  </fieldset>
}

view Hoard() {
  <fieldset class="hoard">
    <legend>"Buried"</legend>
    for kind in things.usual {
      <label>
        <input
          type="checkbox"
          checked={reader.report.buried.has(kind)}
          on.change={reader.ask(:bury(kind, checked))}
        />
        {kind.noun}
      </label>
    }
  </fieldset>
}
