// The page: a picture, with the story and a few buttons under it.
import icons { Icon }
import ./plate { Plate }
import ./reader
import ./settings { Settings }

view Page() {
  <main class="light">
    <Plate/>
    <ul class="sr-only thoughts" aria-label="What the family is hoping for" aria-live="polite">
      for place, thought in reader.report.thoughts key place { <li>{thought}</li> }
    </ul>
    if reader.report.is_awaiting_tap { <p class="prompt" role="status">"Tap again to bite."</p> }
    <footer>
      <Words/>
      <Buttons/>
    </footer>
  </main>
}

view Words() {
  <div class="words">
    <p class="caption" class.long={reader.report.caption.size > 110}>
      if reader.has_gpu == false { "This page needs WebGPU." } else { {reader.report.caption} }
    </p>
    <div class="scores">
      <p class="tally">
        <span>{reader.report.tally}</span>
        if reader.report.tool == :mouse and not reader.report.is_won {
          <progress
            aria-label="How far the turnip is loosened"
            max="100"
            value={reader.report.percent_loosened}
          ></progress>
        }
      </p>
      <Rosettes/>
    </div>
  </div>
}

view Rosettes() {
  count = reader.report.rosette_count.with_noun("rosette", "rosettes")

  <p class="rosettes" class.won={reader.report.has_rosette} role="status">
    <Icon name={icons.award}/>
    if reader.report.has_rosette {
      "{count}, and this seed has one"
    } else {
      "{count}, none for this seed"
    }
  </p>
}

view Buttons() {
  <div class="buttons">
    <div class="shelf">
      <div class="segmented">
        <button
          aria-pressed={reader.report.tool == :can}
          disabled={reader.report.is_won}
          on.click={reader.ask(:choose(:can))}
        >
          <Icon name={icons.droplets}/>"Water"
        </button>
        <button
          aria-pressed={reader.report.tool == :mouse}
          disabled={reader.report.is_won}
          on.click={reader.ask(:choose(:mouse))}
        >
          <Icon name={icons.rat}/>"Heave and nibble"
        </button>
      </div>
      <button disabled={not reader.report.can_take_back} on.click={reader.ask(:take_back)}>
        <Icon name={icons.undo_2}/>"Take it back"
      </button>
      <button
        aria-pressed={reader.report.is_watching}
        on.click={reader.ask(:watch(not reader.report.is_watching))}
      >
        <Icon name={icons.book_open}/>"Just watch"
      </button>
    </div>
    <div class="shelf">
      <button on.click={reader.ask(:try_again)}><Icon name={icons.rotate_ccw}/>"Try again"</button>
      <button class.primary={reader.report.is_won} on.click={reader.ask(:plant_another)}>
        <Icon name={icons.sprout}/>"Plant another"
      </button>
      <Settings/>
    </div>
  </div>
}
