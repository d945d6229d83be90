// The choice of level, and of another landscape.
import icons { Icon }
import ../rules/level { Level }
import ../state/game
import ../state/session

pub view LevelPicker() {
  <nav aria-label="Levels">
    for level in Level.all {
      <button
        class="ghost"
        aria-label={level.title}
        aria-pressed={level == game.briefing.level}
        on.click={if level != game.briefing.level { session.deal_another(level) }}
      >
        {level.title}
        <span
          class="stars"
          title="Your best: {session.best_stars(level).with_noun("star", "stars")}"
        >
          for star in 0..3 {
            <span class.earned={star < session.best_stars(level)}><Icon name={icons.star}/></span>
          }
        </span>
      </button>
    }
  </nav>
  <button class="ghost" on.click={session.deal_another(game.briefing.level)}>
    <Icon name={icons.dices}/><span>"New landscape"</span>
  </button>
}

// The ways on from a round that's over.
pub view WhatNext() {
  live level = game.briefing.level

  <div class="row">
    if game.round.outcome == :delivered and @level.next() is some(next) {
      <button class="primary" on.click={session.deal_another(next)}>"Next level"</button>
      <button on.click={session.deal_another(@level)}>"Play another"</button>
    } else {
      <button class="primary" on.click={session.deal_another(@level)}>"Play another"</button>
    }
  </div>
}
