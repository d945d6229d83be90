// What the player believes about the air and the gauge.
import ../rules/evidence { Shift }

pub var shift: Shift = 0

pub fn set_shift(ticks: Int) { @shift = Shift.of(ticks) else return }
