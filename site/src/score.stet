// Sums up how well one form was read. Scores are in tenths of a percentage point, as the page
// shows them, so the ranking compares the very numbers that the player sees.
import ./answers { Answer }
import ./forms { Form }

// How many points off a guess was, in either direction.
pub type Miss = Int where 0 <= it <= 100

// `error` is the average size of a miss. `scatter` is the standard error of that average: how far
// it would be likely to move if the player had been asked about other ratios.
pub data Score { form: Form, error: Size, scatter: Size }

// The spec functions say what a score means, straight from the guesses, for claims to judge the
// code by.
pub spec fn misses_in(form: Form, answers: [Answer]) -> [Int] {
  answers
    .filter(answer => answer.question.form == form)
    .map(answer => (answer.guess - answer.question.ratio).abs())
}

// Whether this many tenths is the average miss, to the nearest tenth.
pub spec fn is_average(tenths: Int, misses: [Int]) -> Bool {
  -misses.size < 2 * (tenths * misses.size - 10 * misses.sum()) <= misses.size
}

// Whether this many tenths is at least the standard error. For n misses, the square of that is
// (n Σm² − (Σm)²) / (n² (n − 1)).
pub spec fn covers_standard_error(tenths: Int, misses: [Int]) -> Bool {
  n = misses.size
  tenths >= 0
    and tenths * tenths * n * n * (n - 1)
      >= 100 * (n * misses.sum(miss => miss * miss) - misses.sum() * misses.sum())
}

pub spec fn is_score_of(score: Score, misses: [Int]) -> Bool {
  opaque

  is_average(score.error, misses)
    and covers_standard_error(score.scatter, misses)
    and not covers_standard_error(score.scatter - 1, misses)
}

// The spec's rule: the gap exceeds both scatters added together.
pub spec fn is_far_ahead(a: Score, b: Score) -> Bool { b.error - a.error > a.scatter + b.scatter }

pub fn score(form: Form, answers: [Answer]) -> Score {
  require answers.count(answer => answer.question.form == form) >= 2

  // A form is scored on its own guesses, and on all of them.
  claim result.form == form and is_score_of(result, misses_in(form, answers))

  misses =
    answers.filter(answer => answer.question.form == form).map(answer => Miss(answer.miss().abs()))
  Score { form, error: average(misses), scatter: standard_error(misses) }
}

fn average(misses: [Miss]) -> Size {
  require misses.size > 0
  claim is_average(result, misses)

  (20 * misses.sum() + misses.size) / (2 * misses.size)
}

// This is rounded up, so that rounding never makes two forms look further apart than they are.
fn standard_error(misses: [Miss]) -> Size {
  require misses.size >= 2
  claim covers_standard_error(result, misses) and not covers_standard_error(result - 1, misses)

  // Each distance from the average is multiplied by the count, to keep it a whole number.
  (count, total) = (misses.size, misses.sum())
  squared_distances = misses.sum(miss => (count * miss - total) * (count * miss - total))
  proof expand_squares(misses, count, total)
  prove squared_distances == count * (count * misses.sum(miss => miss * miss) - total * total)
  root = root_rounded_up(100 * squared_distances, count * count * count * (count - 1))
  spec spread = count * misses.sum(miss => miss * miss) - total * total
  proof cancel_count(root, count, spread)
  proof cancel_count(root - 1, count, spread)
  root
}

// These two lemmas take the code's sum of squared distances to the formula in the claim.
proof fn expand_squares(misses: [Miss], count: Int, total: Int) {
  claim misses.sum(miss => (count * miss - total) * (count * miss - total))
    == count * count * misses.sum(miss => miss * miss)
      - 2 * count * total * misses.sum()
      + misses.size * total * total

  if misses.size > 0 { expand_squares(misses[..misses.size - 1], count, total) }
}

proof fn cancel_count(root: Int, n: Int, spread: Int) {
  require n > 0
  claim (root * root * (n * n * n * (n - 1)) >= 100 * (n * spread))
    == (root * root * n * n * (n - 1) >= 100 * spread)
}

fn root_rounded_up(numerator: Size, denominator: Size) -> Size {
  require denominator > 0
  claim result * result * denominator >= numerator
  claim result == 0 or (result - 1) * (result - 1) * denominator < numerator

  root = (numerator / denominator).isqrt()
  if root * root * denominator < numerator { root + 1 } else { root }
}

// Whether the other form's error is greater by more than the scatter of both together.
pub fn Score.is_far_ahead_of(self, other: Score) -> Bool {
  claim result == is_far_ahead(self, other)

  other.error - @error > @scatter + other.scatter
}

// Whether the exact average of `worse` is above that of `better` by more than this many tenths.
pub spec fn exact_gap_exceeds(tenths: Int, better: [Int], worse: [Int]) -> Bool {
  10 * (worse.sum() * better.size - better.sum() * worse.size) > tenths * better.size * worse.size
}

// Rounding the averages can't make up a gap: the exact one is more than the scatter too.
pub proof fn exact_gap_exceeds_scatter(
  better: Score,
  its_misses: [Int],
  worse: Score,
  other_misses: [Int],
) {
  require is_average(better.error, its_misses) and is_average(worse.error, other_misses)
  claim if is_far_ahead(better, worse) {
    exact_gap_exceeds(better.scatter + worse.scatter, its_misses, other_misses)
  }
}
