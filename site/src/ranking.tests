import ./game { Guess, Position }
import ./helpers { played, ranking_for }

fn places(pairs: [(Int, Int)]) -> List<(Form, Int)> {
  ranking_for(pairs).map(standing => (standing.score.form, standing.place))
}

test "clear gaps give each form its own place, with the least error first" {
  expect places([(90, 5), (10, 5), (50, 5)]) == [(:stacked, 1), (:slices, 2), (:aligned, 3)]
}

test "a gap that only equals the scatter is a tie" {
  expect places([(10, 4), (20, 6)]) == [(:aligned, 1), (:stacked, 1)]
  expect places([(10, 4), (21, 6)]) == [(:aligned, 1), (:stacked, 2)]
  expect places([(0, 0), (0, 0)]) == [(:aligned, 1), (:stacked, 1)]
}

test "a chain of close calls shares one place, and the next place skips past them" {
  expect places([(10, 6), (20, 6), (30, 6), (90, 6)]).map(it => it.1) == [1, 1, 1, 4]
}

test "a widely scattered form ties with one that isn't next to it" {
  expect places([(10, 1), (30, 1), (50, 45)]).map(it => it.1) == [1, 1, 1]
}

expect rank([]) == []

type Tenths = Int where 0 <= it <= 40

// The model never sorts. A form's place is one more than the size of the largest group that's
// wholly clear of all the rest and doesn't include it.
test "the places agree with trying every way to split the forms" (pairs: [(Tenths, Tenths); 5]) {
  scores = pairs.map(((error, scatter)) => (3 * error, scatter / 4))
  found = places(scores)
  expect found.map(it => scores[Int(it.0)].0) == scores.map(it => it.0).sorted()
  for (form, place) in found {
    var most_above = 0
    for group in 0..32 {
      above = Form.all.filter(it => ((group >> Int(it)) & 1) == 1)
      is_clear = above.all(a => Form.all.all(b => {
        (upper, lower) = (scores[Int(a)], scores[Int(b)])
        above.has(b) or upper.0 + upper.1 < lower.0 - lower.1
      }))

      if is_clear and not above.has(form) { most_above = max(most_above, above.size) }
    }

    expect place == most_above + 1
  }
}

type SetCount = Int where 1 <= it <= 3

test "forms that were given the same guesses have the same score, whatever is struck out" (
  seed: u32,
  sets: SetCount,
  guess_by_ratio: [Guess; 100],
  strikes: [Position; 2],
) {
  var game = played(seed, deck.deal_sets(seed, sets).map(it => Int(guess_by_ratio[it.ratio])))
  for position in strikes {
    game.strike(position % (30 * sets))
    standings = of_answers(counted_answers(game))
    first = standings[0].score
    expect standings.all(it => it.place == 1 and it.score == Score { ..first, form: it.score.form })
  }
}
