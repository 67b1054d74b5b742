// The page: a picture, with the story and a few buttons under it.
import icons { Icon }
import ./orders
import ./plate { Plate }
import ./reader
import ./settings { Settings }
import ./words { Prompt, Words }

view Page() {
  <main class="light" on.keydown={words.scroll_by_key(event)}>
    <Plate/>
    <ul class="sr-only thoughts" aria-label="What the family is hoping for" aria-live="polite">
      for place, thought in reader.report.thoughts key place { <li>{thought}</li> }
    </ul>
    <Prompt/>
    <footer>
      <Words/>
      <Buttons/>
    </footer>
  </main>
}

view Buttons() {
  <div class="buttons">
    <div class="shelf">
      <div class="segmented">
        <button
          aria-pressed={reader.report.tool == :can}
          disabled={reader.report.is_won}
          on.click={orders.ask(:choose(:can))}
        >
          <Icon name={icons.droplets}/>"Water"
        </button>
        <button
          aria-pressed={reader.report.tool == :mouse}
          disabled={reader.report.is_won}
          on.click={orders.ask(:choose(:mouse))}
        >
          <Icon name={icons.rat}/>"Heave and nibble"
        </button>
      </div>
      <button disabled={not reader.report.can_take_back} on.click={orders.ask(:take_back)}>
        <Icon name={icons.undo_2}/>"Take it back"
      </button>
      <button
        aria-pressed={reader.report.is_watching}
        on.click={orders.ask(:watch(not reader.report.is_watching))}
      >
        <Icon name={icons.book_open}/>"Just watch"
      </button>
    </div>
    <div class="shelf">
      <button on.click={orders.ask(:try_again)}><Icon name={icons.rotate_ccw}/>"Try again"</button>
      <button class.primary={reader.report.is_won} on.click={orders.ask(:plant_another)}>
        <Icon name={icons.sprout}/>"Plant another"
      </button>
      <Settings/>
    </div>
  </div>
}
