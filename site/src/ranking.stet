// Puts the forms in order of error. Forms that can't be told apart share a place.
import ./answers { Answer, counted_answers }
import ./deck
import ./forms { Form }
import ./game { Game }
import ./score { Score, exact_gap_exceeds, is_far_ahead, is_score_of, misses_in }

pub data Standing { place: Int, score: Score }

// Within a shared place it takes twice the scatter, since among five forms luck alone often puts
// some pair further apart than their scatter.
pub spec fn is_clearly_ahead(a: Standing, b: Standing) -> Bool {
  a.place < b.place
    or (a.place == b.place
      and b.score.error - a.score.error > 2 * (a.score.scatter + b.score.scatter))
}

pub fn Standing.clearly_beats(self, other: Standing) -> Bool {
  claim result == is_clearly_ahead(self, other)

  if @place != other.place { return @place < other.place }
  other.score.error - @score.error > 2 * (@score.scatter + other.score.scatter)
}

// The forms that this one is clearly ahead of, in the ranking's order.
pub fn clearly_behind(standings: [Standing], standing: Standing) -> List<Standing> {
  claim result == standings.filter(other => is_clearly_ahead(standing, other))

  standings.filter(other => standing.clearly_beats(other))
}

// The first form that's clearly ahead of any. It needn't be the first in the ranking, which may be
// too scattered to be told from the others.
pub fn leader(standings: [Standing]) -> Standing? {
  claim result == standings.first_where(a => any b in standings { is_clearly_ahead(a, b) })

  standings.first_where(a => standings.any(b => a.clearly_beats(b)))
}

// Nobody is steered toward a form that she read worse, or whose whisker touches the other's.
pub proof fn clearly_ahead_exceeds_scatter(standings: [Standing]) {
  require is_ranking(standings)
  claim every a in standings {
    every b in standings {
      if a.clearly_beats(b) { is_far_ahead(a.score, b.score) and not b.clearly_beats(a) }
    }
  }
}

pub spec fn is_ranking(standings: [Standing]) -> Bool {
  is_in_order(standings) and parts_no_close_pair(standings) and parts_where_it_can(standings)
}

// The least error comes first, and a form that was read worse is never placed higher.
spec fn is_in_order(standings: [Standing]) -> Bool {
  every i, a in standings {
    every j, b in standings {
      (if i < j { a.score.error <= b.score.error })
        and (if a.score.error <= b.score.error { a.place <= b.place })
    }
  }
}

// One form is placed above another only when the gap exceeds the scatter of both.
spec fn parts_no_close_pair(standings: [Standing]) -> Bool {
  every a in standings {
    every b in standings {
      if a.place < b.place { is_far_ahead(a.score, b.score) }
    }
  }
}

// A new place starts wherever that rule allows one, and anywhere else the place is shared.
spec fn parts_where_it_can(standings: [Standing]) -> Bool {
  every at, standing in standings {
    if is_clear_line(standings.map(it => it.score), at) {
      standing.place == at + 1
    } else {
      at > 0 and standing.place == standings[at - 1].place
    }
  }
}

pub fn of_answers(answers: [Answer]) -> List<Standing> {
  claim is_ranking(result)

  // Each form is there once, and is scored on its own guesses.
  claim is_permutation(result.map(standing => standing.score.form), Form.all)
  claim every standing in result {
    is_score_of(standing.score, misses_in(standing.score.form, answers))
  }

  // Rounding never parts two forms. Their exact averages are further apart than the scatter too.
  claim every a in result {
    every b in result {
      if a.place < b.place {
        exact_gap_exceeds(
          a.score.scatter + b.score.scatter,
          misses_in(a.score.form, answers),
          misses_in(b.score.form, answers),
        )
      }
    }
  } by {
    score.exact_gap_exceeds_scatter(
      a.score,
      misses_in(a.score.form, answers),
      b.score,
      misses_in(b.score.form, answers),
    )
  }

  scores = Form.all.map(form => score.score(form, answers))
  prove scores.map(it => it.form) == Form.all
  standings = rank(scores)
  proof permutation_map(standings.map(it => it.score), scores, it => it.form)
  prove standings.map(it => it.score).map(it => it.form) == standings.map(it => it.score.form)
  standings
}

// `findings_of` ranks the answers that count. An error of zero there, which the page calls exact,
// is never a small one that was rounded away.
pub proof fn only_exact_guesses_score_zero(game: Game) {
  require game.finished_sets() > 0

  spec answers = counted_answers(game)
  claim every standing in of_answers(answers) {
    (standing.score.error == 0) == (misses_in(standing.score.form, answers).sum() == 0)
  }
}

// "Too close to call" doesn't carry over: A may be close to B, and B to C, while A is far ahead of
// C. Any line through those three would part a close pair, so they all share a place.
pub fn rank(scores: [Score]) -> List<Standing> {
  claim is_permutation(result.map(standing => standing.score), scores)
  claim is_in_order(result)
  claim parts_no_close_pair(result)
  claim parts_where_it_can(result)

  // Forms that are all far apart never share a place.
  spec are_far_apart = every i, a in scores {
    every j, b in scores { i == j or is_far_ahead(a, b) or is_far_ahead(b, a) }
  }

  claim if are_far_apart {
    every at, standing in result { standing.place == at + 1 }
  }

  sorted = scores.sorted_by(it => it.error)
  List.filled_by(sorted.size, at => Standing {
    place: line_above(sorted, at) + 1,
    score: sorted[at],
  })
}

// The nearest position, at or above this one, where a line can be drawn across the list.
fn line_above(sorted: [Score], at: Size) -> Size {
  require at < sorted.size
  claim result <= at and is_clear_line(sorted, result)
  claim every later in result + 1..=at { not is_clear_line(sorted, later) }

  var line = at
  while not is_clear_line(sorted, line) { line -= 1 }
  line
}

// Whether every form above the line is far ahead of every form below it.
fn is_clear_line(sorted: [Score], line: Size) -> Bool {
  require line <= sorted.size
  claim never panics
  claim result == every a in sorted[..line] {
    every b in sorted[line..] { is_far_ahead(a, b) }
  }

  sorted[..line].all(above => sorted[line..].all(below => above.is_far_ahead_of(below)))
}
