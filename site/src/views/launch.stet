// The button that launches the mail glider, and what its pilot expects.
import icons { Icon }
import ../rules/air { meters_high }
import ../rules/round { most_launches }
import ../state/actions
import ../state/game
import ../state/plan
import ./words { at_the_edge }

pub view LaunchPanel() {
  live course = game.briefing.course

  <section class="stack">
    <div class="heading">
      <h2>"Mail glider"</h2>
      <span class="hint" id="launches">
        "Launch {game.round.launch_count() + 1} of {most_launches}"
      </span>
    </div>
    <p class="hint" id="forecast">
      if plan.expected_flight is some(flight) {
        end = flight.latest()
        if @course.is_completed_by(flight) {
          "If your sketch is right, it reaches the goal with {meters_high(end.height)} m of height to spare."
        } else if @course.shortfall(end.place) is some(meters) {
          "Even if your sketch is right, it lands {meters} m short of the goal."
        } else {
          "Even if your sketch is right, it lands {at_the_edge}."
        }
      } else {
        "It's heavy, and circles wherever your sketch says. Sketch every column before you launch it."
      }
    </p>
    <div class="row">
      <button class="primary" disabled={plan.expected_flight is none} on.click={actions.launch()}>
        <Icon name={icons.send}/>"Launch the mail"
      </button>
      <GiveUpButton/>
    </div>
  </section>
}

pub view GiveUpButton() {
  <button class="ghost" on.click={actions.ask_to_give_up()}>"Give up"</button>
}
