// What the mail glider's pilot expects, going by the sketch.
import ./game
import ./hand

// The flight as it would go if the sketch were the true air. It's none until the sketch is whole.
pub live expected_flight = if hand.sketch.columns.size == game.briefing.level.columns {
  game.briefing.course.fly(hand.sketch, hand.sketch, 1)
} else {
  none
}
