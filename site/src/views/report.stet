// The mail glider on its way, and after it has fallen short.
import icons { Icon }
import ../rules/round { most_launches }
import ../state/actions
import ../state/game
import ./launch { GiveUpButton }
import ./words { at_the_edge }

live shortfall = game.briefing.course.shortfall(game.current_fix.place)
live landing = @shortfall.map(meters => "{meters} m short") else at_the_edge

pub view InFlight() {
  <section class="stack report">
    <h2>"The mail is on its way"</h2>
    <p>"The pilot follows the violet route from your sketch, and never looks at the gauge."</p>
    <button on.click={actions.skip_flight()}>
      <Icon name={icons.fast_forward}/>"Skip to the end"
    </button>
  </section>
}

pub view MailDown() {
  live launches_left = most_launches - game.round.launch_count()

  <section class="stack report">
    <h2>"Down in a field"</h2>
    <p id="verdict">
      "The mail landed {@landing}. You have {@launches_left.with_noun("launch", "launches")} left."
    </p>
    <p class="hint">
      "In its log, look for where the bars fall short of the violet line. That's where the sketch was wrong."
    </p>
    <div class="row">
      <button class="primary" on.click={actions.revise()}>
        <Icon name={icons.pencil}/>"Revise the sketch"
      </button>
      <GiveUpButton/>
    </div>
  </section>
}
