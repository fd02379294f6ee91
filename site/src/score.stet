// Sums up how well one form was read. Scores are in tenths of a percentage point, as the page
// shows them, so the ranking compares the very numbers that the player sees.
import ./deck { max_sets, set_size }
import ./forms { Form }
import ./game { Answer }

// How many points off a guess was, in either direction.
pub type Miss = Int where 0 <= it <= 100

// `error` is the average size of a miss. `scatter` is the standard error of that average: how far
// it would be likely to move if the player had been asked about other ratios.
pub data Score { form: Form, error: Size, scatter: Size }

pub fn score(form: Form, answers: [Answer]) -> Score {
  require answers.count(answer => answer.question.form == form) >= 2

  misses =
    answers.filter(answer => answer.question.form == form).map(answer => Miss(answer.miss().abs()))
  Score { form, error: average(misses), scatter: standard_error(misses) }
}

fn average(misses: [Miss]) -> Size {
  require misses.size > 0

  // It's the nearest tenth.
  claim -misses.size < 2 * (result * misses.size - 10 * misses.sum()) <= misses.size

  (20 * misses.sum() + misses.size) / (2 * misses.size)
}

// This is rounded up, so that rounding never makes two forms look further apart than they are.
fn standard_error(misses: [Miss]) -> Size {
  require misses.size >= 2

  // Each distance from the average is multiplied by the count, to keep it a whole number.
  (count, total) = (misses.size, misses.sum())
  squared_distances = misses.sum(miss => (count * miss - total).pow(2))
  root_rounded_up(100 * squared_distances, count * count * count * (count - 1))
}

fn root_rounded_up(numerator: Size, denominator: Size) -> Size {
  require denominator > 0
  claim result * result * denominator >= numerator
  claim result == 0 or (result - 1) * (result - 1) * denominator < numerator

  root = (numerator / denominator).isqrt()
  if root * root * denominator < numerator { root + 1 } else { root }
}

// Whether the other form's error is greater by more than the scatter of both together.
pub fn Score.clearly_beats(self, other: Score) -> Bool {
  other.error - @error > @scatter + other.scatter
}

// Rounding the averages can't make up a gap: the exact one is more than the scatter too.
pub proof fn exact_gap_exceeds_scatter(better: [Miss], worse: [Miss], scatter: Int) {
  require better.size == worse.size and 0 < better.size <= max_sets * set_size
  claim if average(worse) - average(better) > scatter {
    10 * (worse.sum() - better.sum()) > scatter * better.size
  }
}
