// What reading back promises about a whole round. It's here because it needs the true air and lag.
part of round

import ./evidence { Shift, agreement, explains, explains_trail, read_back, shows_lift }
import ./logbook { Second, watched_logs }

// With the right lag and the true columns, every reading of either glider equals its prediction,
// and the fit is 100% once lift has been felt, even partway through a flight.
pub proof fn the_truth_fits(round: Round, playing: Size, ticks_shown: Size?) {
  require playing <= round.launch_count()

  spec logs = watched_logs(round, playing, ticks_shown)
  spec lag = round.landscape.lag
  spec sketch = round.imagine(round.landscape.air.columns)
  claim explains(logs, lag, sketch)
  claim if shows_lift(logs, lag) { agreement(logs, lag, sketch) == 100 }

  prove every number, log in logs {
    every i, trail in log.trails { explains_trail(trail, lag, sketch, log.glider) }
  } by {
    flight = if number == 0 { round.scouting[i] } else { round.launches[number - 1] }
    any_start_is_explained(flight, trail, sketch)
  }
}

proof fn any_start_is_explained(flight: Flight, trail: Trail, sketch: Air) {
  require trail.fixes.size <= flight.fixes.size
    and trail.fixes == flight.fixes[..trail.fixes.size]
    and (trail.run_on.is_empty() or trail.fixes == flight.fixes and trail.run_on == flight.run_on())
    and sketch == flight.air
  claim explains_trail(trail, flight.lag, sketch, flight.glider)
}

// Once a glider is seen to be down, every second of that flight has a reading, wherever the slider
// is. Until then, and for one that has arrived, the latest seconds have none.
pub proof fn a_landing_leaves_no_gap(
  round: Round,
  playing: Size,
  ticks_shown: Size?,
  number: Size,
  second: Second,
  shift: Shift,
  sketch: Air,
) {
  require playing <= round.launch_count() and number <= round.launch_count()

  spec log = watched_logs(round, playing, ticks_shown)[number]

  require log.has(second)

  spec fixes = log.trails[second.flight].fixes
  claim (read_back(log, second, shift, sketch).reading is none)
    == (fixes[fixes.size - 1].height > 0 and second.tick + shift >= fixes.size)
}
