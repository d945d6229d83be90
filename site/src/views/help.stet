// How to play.
import widgets/dialog
import widgets/shortcuts
import ../rules/flight { Glider }
import ../rules/leg { longest_leg }
import ../rules/round { most_launches }
import ../state/commands
import ../state/game
import ../state/repeats
import ./words { climb_text }

pub view Help(on.close) {
  // A press on a Dialog, or on its backdrop, doesn't reach the page's own handler.
  <dialog.Dialog
    aria-label="How to play"
    on.close={on.close()}
    on.pointerdown={repeats.hear_off_map(event)}
  >
    <div class="help">
      <h2>"How to play"</h2>
      <p>
        "Warm air rises from bare fields in columns, called thermals, that lean with the wind. Map them well enough for a heavy mail glider to reach the goal."
      </p>
      <ol>
        <li>
          <b>"Fly the scout. "</b>
          "Each leg lasts up to {longest_leg} seconds. In still air its gauge reads {climb_text(-Glider.scout.sink)} m/s, so a leg costs height unless it finds lift. Some brown fields have no column."
        </li>
        <li>
          <b>"Undo the lag. "</b>
          "The gauge is late by the same whole number of seconds all round, so the trail's colors lie too far along it. It catches up after a landing. Height is never late."
        </li>
        <li>
          <b>"Sketch each column. "</b>
          "A dot on the trail marks the best lift of a pass, with its height. The dashed ring is where you'd meet your column at the scout's present height. Lift fades just under the clouds."
        </li>
        <li>
          <b>"Launch the mail. "</b>
          "It sinks twice as fast, and trusts your sketch completely. You have {most_launches} launches."
        </li>
        <li>
          <b>"Read back any flight. "</b>
          "Choose Scout or a launch above the chart, and click the chart to mark a second. The mark shows on the trail, the dashed ring moves to its height, and its reading is set beside your sketch's prediction. In 3D, or once the round is over, you can click the trail too. Missed launches count toward the fit."
        </li>
      </ol>
      <details>
        <summary>"Keys and zooming"</summary>
        <p class="hint">
          "Scroll or pinch to zoom, and drag with the right button or two fingers to pan. On the map, the arrow keys move a crosshair, more finely with Shift. Enter clicks, Space holds and lets go, and Escape drops what's held. In 3D, the arrows turn the land, or pan it with Shift. On the chart, Left and Right step through the log. With nothing held, Escape clears the mark."
        </p>
        <shortcuts.Sheet commands={commands.all}/>
      </details>
      <p class="hint">
        "This is landscape {game.briefing.number} of {game.briefing.level.title}. A test pilot who knew its columns has already reached the goal. Share the page's address, and a friend gets the same one."
      </p>
      <button class="primary" autofocus on.click={on.close()}>"Got it"</button>
    </div>
  </dialog.Dialog>
}
