// Which landscape is being played, and what's kept between visits. The page's address names the
// landscape, so that it can be shared.
import json { Json }
import router
import storage
import widgets/dialog
import ../rules/journal { Journal, LandscapeId }
import ../rules/landscape { Number, last_number }
import ../rules/level { Level }
import ../rules/recent { Recent, is_as_seen }
import ../rules/score { stars }
import ./game
import ./guesses
import ./hand
import ./readback
import ./viewpoint

// The most stars that have been earned on each level, by its name.
data Best { stars: Map<Text, Int> = Map() }
Best is Json

live best = storage.slot("best", Best {})
live saved = storage.slot("rounds", Recent {}, on.outside_change: catch_up())

live journal = Journal {
  level: game.briefing.level,
  number: game.briefing.number,
  moves: game.moves,
  columns: guesses.columns,
  shift: guesses.shift,
}

var is_open = false

// This landscape's saved round, if it had one when this tab last read or wrote the saves.
var last_seen: Journal? = none

// This stands still while the mail is in the air, so that the stars don't tell how it ends.
var shown_best = Best {}

pub fn best_stars(level: Level) -> Int { @shown_best.stars.get(level.name) else 0 }

task open_page {
  begin(linked_landscape() else @saved.value.to_reopen() else LandscapeId {})
  @is_open = true
}

task save_round {
  run while @is_open
  restart on @journal

  // Saving what has just come from another tab would race with that tab's next save.
  if @saved.value.is_up_to_date(@journal) { return }

  (latest, seen) = (@journal, @last_seen)
  if @saved.change(it => it.keep(latest, seen)) {
    @last_seen = @saved.value.find(latest.landscape())
  } else {
    catch_up()
  }
}

// Takes up whatever another tab has done on this landscape.
fn catch_up() {
  landscape = @journal.landscape()
  if @saved.value.find(landscape) is some(kept) and not is_as_seen(kept, @last_seen) {
    begin(landscape)
  }
}

task show_stars {
  run while game.phase != :mail_in_flight
  restart on @best.value

  @shown_best = @best.value
}

task save_stars {
  run while game.round.outcome == :delivered
  restart on @journal

  name = game.briefing.level.name
  earned = stars(game.round).count()
  @best.change(it => it.stars[name] = max(earned, it.stars.get(name) else 0))
}

fn linked_landscape() -> LandscapeId? {
  level = try Level.from_name(try router.query("level"))
  LandscapeId { level, number: try Number.of(try (try router.query("landscape")).to_int()) }
}

// Shows a landscape, with its saved round if it has one.
fn begin(landscape: LandscapeId) {
  @last_seen = @saved.value.find(landscape)
  from = @last_seen else landscape.untouched_round()
  game.start(from)
  guesses.start(from)
  readback.start()
  viewpoint.show_all()
  hand.choose(if game.phase == :over { :look } else { :fly })
  router.replace("?level={from.level.name}&landscape={from.number}")
}

// Deals any landscape of this level but the present one.
pub action deal_another(level: Level) {
  skip if running

  has_begun = not game.moves.is_empty() or not guesses.columns.is_empty()
  if has_begun and game.phase != :over {
    is_sure = await dialog.confirm(
      "Leave this landscape?",
      detail: "You'll start afresh on another one, without your flights or your sketch.",
      accept: "Leave it",
      decline: "Stay",
    )
    if not is_sure { return }
  }

  number = (game.briefing.number + Random.below(last_number - 1)) % last_number + 1
  begin(LandscapeId { level, number })
  viewpoint.focus_map()
}
