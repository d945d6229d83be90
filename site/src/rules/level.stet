// The kinds of landscape that can be dealt, from the easiest to the hardest.

// Lengths are in meters. The drift is how far the wind carries a column's top from its foot, and
// the scatter is how far each column may stray from that. Decoys are bare fields with no column.
pub table Level | title: Str | columns: Size | radius: Int | drift: Int | scatter: Int
    | decoys: Size | legs: Size | tells_lag: Bool {
  first         | "First lift"    | 1 | 170 | 320 | 30  | 1 | 10 | true
  breeze        | "Fair breeze"   | 2 | 155 | 300 | 60  | 2 | 16 | false
  cross_country | "Cross-country" | 3 | 150 | 280 | 80  | 3 | 22 | false
  fickle        | "Fickle wind"   | 3 | 135 | 260 | 140 | 5 | 20 | false
}

pub fn Level.next(self) -> Level? { Level.all.get(Int(self) + 1) }
