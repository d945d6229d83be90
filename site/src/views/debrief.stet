// The end of a round: the stars, and the truth beside the sketch.
import icons { Icon }
import ../picture/columns { column_name }
import ../rules/air { meters_high }
import ../rules/round { Secret }
import ../rules/score { accurate_within, nearest_match, stars }
import ../state/game
import ../state/guesses
import ../state/truth
import ./levels { WhatNext }
import ./words { lean_text }

pub view Debrief() {
  live earned = stars(game.round)

  <section class="stack report">
    if @earned.is_delivered {
      <h2>"Mail delivered"</h2>
      <p id="verdict">
        "It reached the goal with {meters_high(game.current_fix.height)} m of height to spare."
      </p>
    } else {
      <h2>"No mail today"</h2>
      <p id="verdict">"Here is the air that you were looking for."</p>
    }
    <ul class="stars">
      <Star is_earned={@earned.is_delivered}>"Reach the goal"</Star>
      <Star is_earned={@earned.is_first_launch}>"on the first launch"</Star>
      <Star is_earned={@earned.is_accurate}>"with every column within {accurate_within} m"</Star>
    </ul>
    if truth.secret is some(secret) { <Findings secret={secret}/> }
    <WhatNext/>
  </section>
}

view Star(is_earned: Bool, children: view()) {
  <li class.earned={is_earned}>
    <Icon name={icons.star}/>
    <span class="sr-only">
      if is_earned { "Earned: " } else { "Not earned: " }
    </span>
    children()
  </li>
}

view Findings(secret: Secret) {
  // A round that was given up may have a newer sketch than any that was launched.
  live sketch = if game.round.outcome == :delivered {
    game.round.launched_sketch
  } else {
    guesses.columns
  }

  <ul class="findings">
    for i, column in secret.air.columns key i {
      <li>
        "Column {i + 1} leans {lean_text(column)}. "
        <small>
          if nearest_match(column, @sketch) is some(found) {
            "Your nearest, {column_name(found.index)}, leans {lean_text(found.sketched)}, {found.miss} m off."
          } else {
            "You didn't sketch it."
          }
        </small>
      </li>
    }
    <li>"The gauge was {secret.lag} s late. " <small>"You undid {guesses.shift} s."</small></li>
  </ul>
}
