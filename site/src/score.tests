import ./deck { Ratio }
import ./game { Guess }
import ./helpers { answers_for }

test "misses in both directions count, and other forms' don't" {
  // The misses are 2, 4, 0 and 10. Their variance is 56 / 3, so the standard error is 2.16.
  answers = answers_for(:slices, [(20, 22), (40, 36), (60, 60), (80, 70)])
    + answers_for(:shades, [(20, 90), (40, 0)])
  expect score(:slices, answers) == Score { form: :slices, error: 40, scatter: 22 }
}

test "missing by the same amount every time leaves no scatter" {
  answers = answers_for(:shades, [(20, 27), (40, 47), (60, 53)])
  expect score(:shades, answers) == Score { form: :shades, error: 70, scatter: 0 }
}

test "a score agrees with the textbook's formulas" (pairs: [(Ratio, Guess); 6]) {
  misses = pairs.map(((ratio, guess)) => F64(guess - ratio).abs())
  mean = misses.sum() / 6.0
  standard_error = (misses.sum(miss => (miss - mean).powi(2)) / 5.0 / 6.0).sqrt()
  found =
    score(:aligned, answers_for(:aligned, pairs.map(((ratio, guess)) => (Int(ratio), Int(guess)))))
  expect F64(found.error).is_near(10.0 * mean, 0.5)
  expect -0.000001 < F64(found.scatter) - 10.0 * standard_error < 1.0
}
