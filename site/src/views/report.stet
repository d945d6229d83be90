// The mail glider on its way, and after it has fallen short.
import icons { Icon }
import ../rules/round { most_launches }
import ../state/game
import ../state/hand
import ../state/playback
import ../state/viewpoint
import ./launch { GiveUpButton }
import ./words { at_the_edge }

live shortfall = game.briefing.course.shortfall(game.current_fix.place)
live landing = @shortfall.map(meters => "{meters} m short") else at_the_edge

fn skip() {
  playback.skip_to_end()
  viewpoint.focus_map()
}

fn revise() {
  hand.choose(:sketch)
  viewpoint.focus_map()
}

pub view InFlight() {
  <section class="stack report">
    <h2>"The mail is on its way"</h2>
    <p>"The pilot follows the violet route from your sketch, and never looks at the gauge."</p>
    <button on.click={skip()}>
      <Icon name={icons.fast_forward}/>"Skip to the end"
    </button>
  </section>
}

pub view MailDown() {
  live launches_left = most_launches - game.round.launch_count()

  <section class="stack report">
    <h2>"Down in a field"</h2>
    <p id="verdict">
      "The mail landed {@landing}. You have {@launches_left.with_noun("launch", "launches")} left."
    </p>
    <p class="hint">
      "In its log, look for where the bars fall short of the violet line. That's where the sketch was wrong."
    </p>
    <div class="row">
      <button class="primary" on.click={revise()}>
        <Icon name={icons.pencil}/>"Revise the sketch"
      </button>
      <GiveUpButton/>
    </div>
  </section>
}
