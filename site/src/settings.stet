// The panel for choosing the colors, and what's buried.
import icons { Icon }
import widgets/menus
import ./art/paints { Edition }
import ./reader
import ./things { Kind }

pub view Settings() {
  <menus.Popover popup_label="Bury and paint" popup_class="settings">
    view label() { <Icon name={icons.shovel}/>"Bury and paint" }
    <Editions/>
    <Hoard/>
    <label>
      "Seed"
      <input inputmode="numeric" value={reader.report.seed} on.change={reader.ask(:reseed(value))}/>
    </label>
    <small>"Another seed, or other things to bury, starts the tale again."</small>
  </menus.Popover>
}

view Editions() {
  <fieldset>
    <legend>"Colours"</legend>
    for edition in Edition.all {
      <label>
        <input
          type="radio"
          name="edition"
          checked={reader.edition == edition}
          on.change={reader.paint_in(edition)}
        />
        {edition.title}
      </label>
    }
  </fieldset>
}

view Hoard() {
  <fieldset class="hoard">
    <legend>"Buried"</legend>
    for kind in Kind.all {
      <label>
        <input
          type="checkbox"
          checked={reader.report.buried.has(kind)}
          on.change={reader.ask(:bury(kind, checked))}
        />
        {kind.noun}
      </label>
    }
  </fieldset>
}
