// What it means to multiply all her numbers by one factor, for the proofs in portions and gaps.
import ./numbers { Numbers }

// `b` is `a` with every number multiplied by one factor, which needn't be whole.
pub spec fn is_scaled(a: Numbers, b: Numbers, times: Int, over: Int) -> Bool {
  times > 0 and over > 0 and a.values.size == b.values.size and every at, value in a.values {
    b.values[at].name == value.name and b.values[at].amount * over == value.amount * times
  }
}

// Scaling two numbers alike doesn't change how any multiples of them compare.
pub proof fn scale_keeps_order(
  from: (Int, Int),
  to: (Int, Int),
  times: Int,
  over: Int,
  m: Int,
  n: Int,
) {
  require times > 0 and over > 0
  require to.0 * over == from.0 * times and to.1 * over == from.1 * times
  claim (m * from.0 < n * from.1) == (m * to.0 < n * to.1)
  claim (m * from.0 > n * from.1) == (m * to.0 > n * to.1)
}
