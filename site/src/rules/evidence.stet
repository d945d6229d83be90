// What the player makes of the logs. Nothing here sees the true air or the true lag.
import ./air { Air, Height }
import ./flight { Fix, Flight, Glider, longest_lag }
import ./logbook { Log, Second }
import ./round { Trail }

// How many ticks late the player thinks the gauge is. Zero takes it at its word.
pub type Shift = Int where 0 <= it <= longest_lag

// The reading that belongs to a tick, if the gauge is this late. It's none until it has come in.
pub fn reading_for(trail: Trail, tick: Size, shift: Shift) -> Int? {
  in_flight = trail.fixes.size - shift
  if tick < in_flight {
    trail.fixes[tick + shift].gauge
  } else {
    trail.run_on.get(tick - in_flight)
  }
}

// The climb that a glider would have had on a tick, if the sketch were the true air.
pub fn predicted_climb(fixes: [Fix], tick: Size, sketch: Air, glider: Glider) -> Int {
  require 1 <= tick < fixes.size

  sketch.lift_at(fixes[tick].place, fixes[tick - 1].height) - glider.sink
}

// What a log says of one second. The height is that at its end.
pub data Readout { second: Second, height: Height, reading: Int?, prediction: Int? }

pub fn read_back(log: Log, second: Second, shift: Shift, sketch: Air) -> Readout {
  require log.has(second)

  spec own = log.trails[second.flight].fixes
  claim result.second == second and result.height == own[second.tick].height

  // The reading is what its own flight's gauge showed that many seconds later, in the air or on
  // the ground, if it ran so long.
  spec shown = own.map(fix => fix.gauge) + log.trails[second.flight].run_on
  claim result.reading == shown.get(second.tick + shift)
  claim (result.prediction is none) == sketch.columns.is_empty()
  claim if result.prediction is some(climb) {
    climb == sketch.lift_at(own[second.tick].place, own[second.tick - 1].height) - log.glider.sink
  }

  fixes = log.trails[second.flight].fixes
  Readout {
    second,
    height: fixes[second.tick].height,
    reading: reading_for(log.trails[second.flight], second.tick, shift),
    prediction: if sketch.columns.is_empty() {
      none
    } else {
      predicted_climb(fixes, second.tick, sketch, log.glider)
    },
  }
}

// With the right shift, each reading goes back to the tick that it measured, and a true sketch
// predicts it exactly.
pub proof fn true_guesses_match(flight: Flight, tick: Size) {
  require 1 <= tick < flight.fixes.size - if flight.has_landed() { 0 } else { flight.lag }

  spec trail = Trail { fixes: flight.fixes, run_on: flight.run_on() }
  spec reading = reading_for(trail, tick, flight.lag)
  claim if flight.fixes[tick].height > 0 {
    reading == flight.fixes[tick].height - flight.fixes[tick - 1].height
  }

  claim reading == predicted_climb(flight.fixes, tick, flight.air, flight.glider)
}

// Meeting the ground never passes for lift, wherever the slider is.
pub proof fn still_air_shows_no_lift(flight: Flight, shift: Shift) {
  require flight.finds_no_lift_from(1)

  claim not has_lift(Trail { fixes: flight.fixes, run_on: flight.run_on() }, shift, flight.glider)
}

// Whether every reading in these logs equals its prediction.
pub spec fn explains(logs: [Log], shift: Shift, sketch: Air) -> Bool {
  every log in logs {
    every trail in log.trails { explains_trail(trail, shift, sketch, log.glider) }
  }
}

pub spec fn explains_trail(trail: Trail, shift: Shift, sketch: Air, glider: Glider) -> Bool {
  every tick in 1..trail.fixes.size {
    if reading_for(trail, tick, shift) is some(reading) {
      reading == predicted_climb(trail.fixes, tick, sketch, glider)
    }
  }
}

// Whether some second has a reading that's better than its glider's sink.
pub spec fn shows_lift(logs: [Log], shift: Shift) -> Bool {
  any log in logs {
    any trail in log.trails { has_lift(trail, shift, log.glider) }
  }
}

spec fn has_lift(trail: Trail, shift: Shift, glider: Glider) -> Bool {
  any tick in 1..trail.fixes.size { reads_lift(trail, tick, shift, glider) }
}

spec fn reads_lift(trail: Trail, tick: Size, shift: Shift, glider: Glider) -> Bool {
  reading_for(trail, tick, shift) is some(reading) and reading > -glider.sink
}

// How much of the lift that was felt overlaps the lift that the sketch predicts, as a percentage of
// the two together. It's none until some lift has been felt.
pub fn agreement(logs: [Log], shift: Shift, sketch: Air) -> Int? {
  claim if explains(logs, shift, sketch) {
    result == if shows_lift(logs, shift) { some(100) } else { none }
  }

  spec is_explained = explains(logs, shift, sketch)
  var felt_in_all = 0, shared = 0, either = 0
  for i, log in logs {
    invariant if is_explained {
      0 <= felt_in_all and shared == felt_in_all and either == shared
    }

    invariant if is_explained { (felt_in_all > 0) == shows_lift(logs[..i], shift) }

    spec before_log = felt_in_all
    for j, trail in log.trails {
      invariant if is_explained { before_log <= felt_in_all }
      invariant if is_explained {
        (felt_in_all > before_log) == any k in 0..j { has_lift(log.trails[k], shift, log.glider) }
      }

      spec before_trail = felt_in_all
      for tick in 1..trail.fixes.size {
        invariant if is_explained { before_trail <= felt_in_all }
        invariant if is_explained { shared == felt_in_all and either == shared }
        invariant if is_explained {
          (felt_in_all > before_trail)
            == any earlier in 1..tick { reads_lift(trail, earlier, shift, log.glider) }
        }

        reading = reading_for(trail, tick, shift) else break
        felt = reading + log.glider.sink
        predicted = predicted_climb(trail.fixes, tick, sketch, log.glider) + log.glider.sink
        felt_in_all += felt
        shared += min(felt, predicted)
        either += max(felt, predicted)
      }
    }
  }

  if felt_in_all <= 0 { none } else { 100 * shared / either }
}

// The ticks on which each stretch of climbing was strongest, going by the shifted gauge.
pub fn peaks(trail: Trail, shift: Shift) -> List<Size> {
  var found = List<Size>(), best = 0
  for tick in 0..trail.fixes.size {
    reading = reading_for(trail, tick, shift) else break
    if reading <= 0 {
      best = 0
    } else if reading > best {
      if best > 0 { _ = found.pop() }
      found.push(tick)
      best = reading
    }
  }

  found
}
