// Marks a finished round against the true air.
import ./air { Column }
import ./point { in_meters, meter }
import ./round { Round }

// A sketched column is accurate if it misses by no more than this many meters.
pub const accurate_within = 25

// A sketch is judged at the heights where the gliders fly.
const judged_heights = [50 * meter, 100 * meter, 150 * meter]

// A true column, and the sketched one that's nearest to it, with its index. The miss is in meters.
pub data Match { truth: Column, sketched: Column, index: Size, miss: Int }

pub data Stars { is_delivered: Bool, is_first_launch: Bool, is_accurate: Bool }

pub fn Stars.count(self) -> Size {
  [@is_delivered, @is_first_launch, @is_accurate].count(is_earned => is_earned)
}

// The average distance between the two centers, in meters.
fn miss(truth: Column, sketched: Column) -> Int {
  claim (result <= accurate_within) == is_near(truth, sketched)

  total = judged_heights.sum(height => truth.center_at(height).distance(sketched.center_at(height)))
  in_meters(total / judged_heights.size)
}

pub fn nearest_match(truth: Column, sketch: [Column]) -> Match? {
  sketched = try sketch.min_by(column => miss(truth, column))
  Match { truth, sketched, index: try sketch.find(sketched), miss: miss(truth, sketched) }
}

// Whether the centers are 25 m apart or less, to the nearest meter, on average over three heights.
spec fn is_near(truth: Column, sketched: Column) -> Bool {
  low = truth.center_at(50 * meter).distance(sketched.center_at(50 * meter))
  middle = truth.center_at(100 * meter).distance(sketched.center_at(100 * meter))
  high = truth.center_at(150 * meter).distance(sketched.center_at(150 * meter))
  2 * (low + middle + high) < 3 * 51 * meter
}

// The stars come from the round alone, so nothing that's sketched after a launch can change them.
pub fn stars(round: Round) -> Stars {
  spec is_won = round.outcome == :delivered
  claim (result.count() > 0) == is_won
  claim result.is_delivered == is_won
  claim result.is_first_launch == (is_won and round.launch_count() == 1)
  claim if round.secret() is some(secret) {
    result.is_accurate
      == (is_won and every column in secret.air.columns {
        any sketched in round.launched_sketch { is_near(column, sketched) }
      })
  }

  sketch = round.launched_sketch
  is_delivered = round.outcome == :delivered
  truth = round.secret()?.air.columns else []
  is_close = truth.all(column => sketch.any(sketched => miss(column, sketched) <= accurate_within))
  Stars {
    is_delivered,
    is_first_launch: is_delivered and round.launch_count() == 1,
    is_accurate: is_delivered and is_close,
  }
}
