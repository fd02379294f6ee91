// Finds the gaps between the player's own numbers that are too fine for her to read in a form.
import ./numbers { Numbers, Value }
import ./scaling { is_scaled, scale_keeps_order }

pub data Gap { larger: Value, smaller: Value }

// The difference, as a percentage of the larger, is at most this many tenths of a point.
pub spec fn is_fine(larger: Int, smaller: Int, error: Int) -> Bool {
  smaller < larger and 10 * 100 * (larger - smaller) <= error * larger
}

spec fn has_close_pair(values: [Value], error: Int) -> Bool {
  any a in values {
    any b in values { is_fine(a.amount, b.amount, error) }
  }
}

// `error` is in tenths of a point, as the ranking shows it.
pub fn fine_gaps(numbers: Numbers, error: Size) -> List<Gap> {
  claim result == neighbors(largest_first(numbers))
    .filter(gap => is_fine(gap.larger.amount, gap.smaller.amount, error))

  // She's told of a gap just when some two of her values are that close, neighbors or not.
  claim (result.size > 0) == has_close_pair(numbers.values, error)

  sorted = largest_first(numbers)
  pairs = neighbors(sorted)
  proof close_pair_has_close_neighbors(sorted, error)
  prove has_close_pair(sorted, error) == has_close_pair(numbers.values, error)
  prove has_close_pair(sorted, error)
    == any gap in pairs { is_fine(gap.larger.amount, gap.smaller.amount, error) }
  pairs.filter(gap => {
    difference = gap.larger.amount - gap.smaller.amount
    difference > 0 and 1000 * difference <= i128(error) * gap.larger.amount
  })
}

// The sort is stable, so equal values stay in the order typed.
fn largest_first(numbers: Numbers) -> List<Value> {
  claim is_permutation(result, numbers.values) and is_falling(result)

  numbers.values.sorted_by(value => -value.amount)
}

spec fn is_falling(values: [Value]) -> Bool {
  every later in 0..values.size {
    every earlier in 0..later { values[earlier].amount >= values[later].amount }
  }
}

fn neighbors(sorted: [Value]) -> List<Gap> {
  require sorted.size > 0
  claim result.size == sorted.size - 1
  claim every at, gap in result { gap.larger == sorted[at] and gap.smaller == sorted[at + 1] }

  List.filled_by(sorted.size - 1, at => Gap { larger: sorted[at], smaller: sorted[at + 1] })
}

// The first step down from the larger of a close pair is no longer than the way to the smaller.
proof fn close_pair_has_close_neighbors(sorted: [Value], error: Int) {
  require is_falling(sorted)
  claim has_close_pair(sorted, error)
    == any at in 0..sorted.size - 1 { is_fine(sorted[at].amount, sorted[at + 1].amount, error) }
}

// The advice depends on her numbers only through this.
pub proof fn scale_changes_no_need_for_figures(
  a: Numbers,
  b: Numbers,
  times: Int,
  over: Int,
  error: Size,
) {
  require is_scaled(a, b, times, over)
  claim fine_gaps(a, error).is_empty() == fine_gaps(b, error).is_empty()

  prove every i in 0..a.values.size {
    every j in 0..a.values.size {
      is_fine(a.values[i].amount, a.values[j].amount, error)
        == is_fine(b.values[i].amount, b.values[j].amount, error)
    }
  } by {
    (from, to) =
      ((a.values[i].amount, a.values[j].amount), (b.values[i].amount, b.values[j].amount))
    scale_keeps_order(from, to, times, over, 1000 - error, 1000)
  }

  prove has_close_pair(a.values, error) == has_close_pair(b.values, error)
}
