// Finds the gaps between the player's own numbers that are too fine for her to read in a form.
import ./numbers { Numbers, Value }

pub data Gap { larger: Value, smaller: Value }

// The difference, as a percentage of the larger, is at most this many tenths of a point.
pub spec fn is_fine(larger: Int, smaller: Int, error: Int) -> Bool {
  smaller < larger and 10 * 100 * (larger - smaller) <= error * larger
}

// `error` is in tenths of a point, as the ranking shows it.
pub fn fine_gaps(numbers: Numbers, error: Size) -> List<Gap> {
  claim result
    == neighbors(numbers).filter(gap => is_fine(gap.larger.amount, gap.smaller.amount, error))

  neighbors(numbers).filter(gap => {
    difference = gap.larger.amount - gap.smaller.amount
    difference > 0 and 1000 * difference <= i128(error) * gap.larger.amount
  })
}

// From largest to smallest. The sort is stable, so equal values stay in the order typed.
fn neighbors(numbers: Numbers) -> List<Gap> {
  sorted = numbers.values.sorted_by(value => -value.amount)
  List.filled_by(sorted.size - 1, at => Gap { larger: sorted[at], smaller: sorted[at + 1] })
}
