// What the player can do to the round and the sketch by a button or a key. What's done on the map
// itself is in hand.stet, and leaving for another landscape is in session.stet.
import widgets/dialog
import ./game
import ./guesses
import ./hand
import ./playback
import ./readback
import ./viewpoint

// A drag knows its column by its index, so the sketch must never change under one. A button sees to
// that by dropping the drag first, and a key by doing nothing until the hand lets go. Besides
// these, the sketch only changes as the hand lets go, or as a round is opened, which drops the drag
// too.

pub fn erase(index: Size) {
  hand.cancel()
  guesses.erase_column(index)
}

pub fn undo_by_button() {
  hand.cancel()
  guesses.undo_sketch()
}

// The slider and the sketch's buttons only show while scouting, and their keys keep to that too.
live keys_can_revise = game.phase == :scouting and not hand.is_holding

pub fn undo_by_key() {
  if @keys_can_revise { guesses.undo_sketch() }
}

pub fn redo_by_key() {
  if @keys_can_revise { guesses.redo_sketch() }
}

pub fn shift_by_key(ticks: Int) {
  if @keys_can_revise { guesses.set_shift(guesses.shift + ticks) }
}

// A drag that's under way is dropped, so the pilot flies the sketch as it was before it.
pub fn launch() {
  hand.cancel()
  if not game.launch(hand.sketch.columns) { return }
  readback.start()
  show_whole_land_in_3d()
}

pub fn skip_flight() {
  playback.skip_to_end()
  viewpoint.focus_map()
}

pub fn revise() {
  hand.choose(:sketch)
  viewpoint.focus_map()
}

pub action ask_to_give_up() {
  skip if running

  is_sure = await dialog.confirm(
    "Give up on this landscape?",
    detail: "You'll see where the columns really are, and the round will be over.",
    accept: "Show the air",
    decline: "Keep looking",
  )
  if not is_sure { return }
  game.give_up()
  show_whole_land_in_3d()
}

fn show_whole_land_in_3d() {
  viewpoint.show_all()
  hand.choose(:look)
  viewpoint.focus_map()
}
