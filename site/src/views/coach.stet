// A line that says what to try next. It goes only by what the player has already been shown.
import ../rules/air { cloud_base, meters_high }
import ../rules/evidence { peaks }
import ../rules/flight { release_height }
import ../rules/round { Trail }
import ../state/game
import ../state/guesses
import ../state/hand
import ../state/playback

pub view Coach() { <p id="coach" role="status">{advice()}</p> }

fn advice() -> Text {
  match (game.phase, hand.tool) {
    (:mail_in_flight, _) => "The mail glider is flying your sketch. Drag to turn the land."
    (:mail_down, _) =>
      "The mail fell short, but the air is unchanged. You can scout and sketch some more."
    (:over, _) => "{ending()} Orange is the true air, and violet is your sketch."
    (_, :fly) => flying_advice()
    (_, :sketch) => sketching_advice()
    else => "Drag to turn the land. Heights are drawn taller than life."
  }
}

fn ending() -> Str {
  if game.round.outcome == :delivered { "The mail is delivered!" } else { "The round is over." }
}

fn flying_advice() -> Text {
  if game.moves.is_empty() { return opening() }
  if playback.is_playing { return "Blue is sinking, and yellow to red is climbing." }
  if game.round.legs_left == 0 { return "The scout has flown its last leg. Choose Sketch." }
  if game.current_fix.height == 0 {
    return "The scout has landed. Its next leg starts with a winch to {meters_high(release_height)} m, which uses an extra leg."
  }

  if not game.trails.any(shows_climb) {
    "No climb on the gauge yet. Columns lean, so try about one field downwind of a brown one."
  } else if guesses.shift == 0 {
    "Lift! But the gauge is late, so the warm colors lie past where it really was. Undo the lag with the slider."
  } else {
    "Cross each column from another side and at another height, to see how it leans. Then choose Sketch."
  }
}

// A climb that came through after a landing only shows once the slider brings it into the log.
fn shows_climb(trail: Trail) -> Bool {
  [0, guesses.shift].any(shift => not peaks(trail, shift).is_empty())
}

fn opening() -> Text {
  count = game.briefing.level.columns
  hidden = if count == 1 {
    "An invisible column of air rises from one of the brown fields"
  } else {
    "{count} invisible columns of air rise from the brown fields"
  }

  "{hidden}, leaning with the wind. Click the map, or draw a line from the scout, to go looking."
}

fn sketching_advice() -> Text {
  if hand.has_room_to_sketch {
    "Drag from a column's foot, in a brown field, to where its top would be at {meters_high(cloud_base)} m."
  } else {
    "Drag a column's ends, or its line, until the violet curve hugs the bars in the log. Then launch."
  }
}
