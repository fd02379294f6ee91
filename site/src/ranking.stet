// Puts the forms in order of error. Forms that can't be told apart share a place.
import ./forms { Form }
import ./game { Answer }
import ./score { Score, is_far_ahead }

pub data Standing { place: Int, score: Score }

pub fn of_answers(answers: [Answer]) -> List<Standing> {
  rank(Form.all.map(form => score.score(form, answers)))
}

// "Too close to call" doesn't carry over: A may be close to B, and B to C, while A clearly beats C.
// Any line through those three would part a close pair, so they all share a place.
pub fn rank(scores: [Score]) -> List<Standing> {
  claim is_permutation(result.map(standing => standing.score), scores)

  // One form is placed above another only when the gap exceeds the scatter of both.
  claim every a in result {
    every b in result {
      if a.place < b.place { is_far_ahead(a.score, b.score) }
    }
  }

  // A form that was read worse is never placed above one that was read better.
  claim every a in result {
    every b in result {
      if a.score.error <= b.score.error { a.place <= b.place }
    }
  }

  // The least error comes first.
  claim every later in 0..result.size {
    every earlier in 0..later { result[earlier].score.error <= result[later].score.error }
  }

  // A new place starts wherever the scatter allows one, and anywhere else the place is shared.
  claim every at, standing in result {
    if is_clear_line(result.map(it => it.score), at) {
      standing.place == at + 1
    } else {
      at > 0 and standing.place == result[at - 1].place
    }
  }

  // Forms that are all far apart never share a place.
  spec are_far_apart = every i, a in scores {
    every j, b in scores { i == j or is_far_ahead(a, b) or is_far_ahead(b, a) }
  }

  claim if are_far_apart {
    every at, standing in result { standing.place == at + 1 }
  }

  sorted = scores.sorted_by(it => it.error)
  List.filled_by(sorted.size, at => Standing {
    place: line_above(sorted, at) + 1,
    score: sorted[at],
  })
}

// The nearest position, at or above this one, where a line can be drawn across the list.
fn line_above(sorted: [Score], at: Size) -> Size {
  require at < sorted.size
  claim result <= at and is_clear_line(sorted, result)
  claim every later in result + 1..=at { not is_clear_line(sorted, later) }

  var line = at
  while not is_clear_line(sorted, line) { line -= 1 }
  line
}

// Whether every form above the line clearly beats every form below it.
fn is_clear_line(sorted: [Score], line: Size) -> Bool {
  require line <= sorted.size
  claim never panics
  claim result == every a in sorted[..line] {
    every b in sorted[line..] { is_far_ahead(a, b) }
  }

  sorted[..line].all(above => sorted[line..].all(below => above.clearly_beats(below)))
}
