// Marks a finished round against the true air.
import ./air { Column }
import ./point { in_meters, meter }
import ./round { Round }

// A sketched column is accurate if it misses by no more than this many meters.
pub const accurate_within = 25

// A sketch is judged at the heights where the gliders fly.
const judged_heights = [50 * meter, 100 * meter, 150 * meter]

// A true column, and the sketched one that's nearest to it. The miss is in meters.
pub data Match { truth: Column, sketched: Column, miss: Int }

pub data Stars { is_delivered: Bool, is_first_launch: Bool, is_accurate: Bool }

pub fn Stars.count(self) -> Size {
  [@is_delivered, @is_first_launch, @is_accurate].count(is_earned => is_earned)
}

// The average distance between the two centers, in meters.
fn miss(truth: Column, sketched: Column) -> Int {
  total = judged_heights.sum(height => truth.center_at(height).distance(sketched.center_at(height)))
  in_meters(total / judged_heights.size)
}

pub fn nearest_match(truth: Column, sketch: [Column]) -> Match? {
  sketched = try sketch.min_by(column => miss(truth, column))
  Match { truth, sketched, miss: miss(truth, sketched) }
}

pub fn stars(round: Round, sketch: [Column]) -> Stars {
  claim (result.count() > 0) == (round.outcome == :delivered)

  is_delivered = round.outcome == :delivered
  truth = round.secret()?.air.columns else []
  is_close = truth.all(column => sketch.any(sketched => miss(column, sketched) <= accurate_within))
  Stars {
    is_delivered,
    is_first_launch: is_delivered and round.launch_count() == 1,
    is_accurate: is_delivered and is_close,
  }
}
