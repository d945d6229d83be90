// What the player makes of the logs. Nothing here sees the true air or the true lag.
import ./air { Air, Height }
import ./flight { Fix, Flight, Glider, longest_lag }
import ./logbook { Log, Second }

// How many ticks late the player thinks the gauge is. Zero takes it at its word.
pub type Shift = Int where 0 <= it <= longest_lag

// The reading that belongs to a tick, if the gauge is this late. It's none until it has come in.
pub fn reading_for(fixes: [Fix], tick: Size, shift: Shift) -> Int? {
  if tick >= fixes.size - shift { return none }
  fixes[tick + shift].gauge
}

// The climb that a glider would have had on a tick, if the sketch were the true air.
pub fn predicted_climb(fixes: [Fix], tick: Size, sketch: Air, glider: Glider) -> Int {
  require 1 <= tick < fixes.size

  sketch.lift_at(fixes[tick].place, fixes[tick - 1].height) - glider.sink
}

// What a log says of one second. The height is that at its end.
pub data Readout { second: Second, height: Height, reading: Int?, prediction: Int? }

pub fn read_back(log: Log, second: Second, shift: Shift, sketch: Air) -> Readout {
  require log.has(second)

  fixes = log.trails[second.flight].fixes
  Readout {
    second,
    height: fixes[second.tick].height,
    reading: reading_for(fixes, second.tick, shift),
    prediction: if sketch.columns.is_empty() {
      none
    } else {
      predicted_climb(fixes, second.tick, sketch, log.glider)
    },
  }
}

// With the right shift, each reading goes back to the tick that it measured, and a true sketch
// predicts it exactly.
pub proof fn true_guesses_match(flight: Flight, tick: Size) {
  require 1 <= tick < flight.fixes.size - flight.lag

  spec reading = reading_for(flight.fixes, tick, flight.lag)
  claim reading == flight.fixes[tick].height - flight.fixes[tick - 1].height
  claim reading == predicted_climb(flight.fixes, tick, flight.air, flight.glider)
}

// How much of the lift that was felt overlaps the lift that the sketch predicts, as a percentage of
// the two together. It's none until some lift has been felt.
pub fn agreement(logs: [Log], shift: Shift, sketch: Air) -> Int? {
  var felt_in_all = 0, shared = 0, either = 0
  for log in logs {
    for trail in log.trails {
      for tick in 1..trail.fixes.size {
        reading = reading_for(trail.fixes, tick, shift) else break
        felt = reading + log.glider.sink
        predicted = predicted_climb(trail.fixes, tick, sketch, log.glider) + log.glider.sink
        felt_in_all += felt
        shared += min(felt, predicted)
        either += max(felt, predicted)
      }
    }
  }

  if felt_in_all <= 0 { none } else { 100 * shared / either }
}

// The ticks on which each stretch of climbing was strongest, going by the shifted gauge.
pub fn peaks(fixes: [Fix], shift: Shift) -> List<Size> {
  var found = List<Size>(), best = 0
  for tick in 0..fixes.size {
    reading = reading_for(fixes, tick, shift) else break
    if reading <= 0 {
      best = 0
    } else if reading > best {
      if best > 0 { _ = found.pop() }
      found.push(tick)
      best = reading
    }
  }

  found
}
