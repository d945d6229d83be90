// What the mail glider's pilot expects, going by the sketch.
import ./game
import ./hand
import ./readback
import ./viewpoint

// The flight as it would go if the sketch were the true air. It's none until the sketch is whole.
pub live expected_flight = if hand.sketch.columns.size == game.briefing.level.columns {
  game.briefing.course.fly(hand.sketch, hand.sketch, 1)
} else {
  none
}

pub fn launch() {
  hand.cancel()
  if not game.launch(hand.sketch.columns) { return }
  readback.start()
  viewpoint.show_all()
  hand.choose(:look)
  viewpoint.focus_map()
}
