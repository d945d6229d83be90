// The sketched columns, and how well they explain the log.
import icons { Icon }
import ../picture/columns { column_name }
import ../rules/evidence { agreement }
import ../state/actions
import ../state/game
import ../state/guesses
import ../state/hand
import ../state/repeats
import ./words { lean_text }

// The fit only shows between the launches of an open round, when every one of them has missed.
live fit = agreement(game.logs, guesses.shift, hand.sketch)

pub view SketchPanel() {
  <section class="stack">
    <div class="heading">
      <h2>"Your sketch"</h2>
      <button
        class="ghost small"
        disabled={not guesses.can_undo}
        on.click={actions.undo_by_button()}
      >
        <Icon name={icons.undo_2}/>"Undo"
      </button>
    </div>
    <ul class="sketched" tabindex="-1">
      for index in 0..game.briefing.level.columns { <SketchedColumn index={index}/> }
    </ul>
    <div class="heading">
      <label for="fit-meter">
        if game.logs.size == 1 { "Fit to the log" } else { "Fit to all the logs" }
      </label>
      <output id="fit">
        if @fit is some(percent) { "{percent}%" } else { "No lift yet" }
      </output>
    </div>
    <progress id="fit-meter" max="100" value={@fit else 0}></progress>
  </section>
}

// Once a column is erased, the next moves up under the pointer, so a repeat would erase it too.
view SketchedColumn(index: Size) {
  live column = hand.sketch.columns.get(index)

  <li class.missing={@column is none}>
    <b>{column_name(index)}</b>
    if @column is some(column) {
      <span>"Leans {lean_text(column)}"</span>
      <button
        class="ghost icon small"
        aria-label="Erase column {column_name(index)}"
        on.click={if not repeats.is_repeated_click(event) { actions.erase(index) }}
        on.keydown={repeats.ignore_held_enter(event)}
      >
        <Icon name={icons.x}/>
      </button>
    } else {
      <span>"Not sketched yet"</span>
    }
  </li>
}
