// Which landscape is being played. The page's address names it, so that it can be shared.
import router
import widgets/dialog
import ../rules/landscape { Number, deal, last_number }
import ../rules/level { Level }
import ../rules/round { Round }
import ./game
import ./guesses
import ./hand

task open_page {
  level = Level.from_name(router.query("level") else "")
  number = Number.of(router.query("landscape")?.to_int() else 1)
  begin(level else :first, number else 1)
}

fn begin(level: Level, number: Number) {
  game.start(Round(deal(level, number)))
  guesses.start()
  hand.choose(:fly)
  router.replace("?level={level.name}&landscape={number}")
}

// Deals any landscape of this level but the present one.
pub action deal_another(level: Level) {
  skip if running

  if game.is_under_way or (game.phase == :scouting and not guesses.columns.is_empty()) {
    is_sure = await dialog.confirm(
      "Leave this landscape?",
      detail: "Your flights and your sketch will be lost.",
      accept: "Leave it",
      decline: "Stay",
    )
    if not is_sure { return }
  }

  begin(level, (game.briefing.number + Random.below(last_number - 1)) % last_number + 1)
}
