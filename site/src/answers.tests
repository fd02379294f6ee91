import ./helpers { after_guessing }

test "part of a set isn't scored" {
  expect answers_of(after_guessing(29)).is_empty()
  expect answers_of(after_guessing(75)).map(it => it.guess) == List.filled_by(60, at => at)
}

test "a struck guess is kept, but no guess at its ratio is counted until it's counted again" {
  var game = after_guessing(30)
  game.strike(7)
  expect answers_of(game) == answers_of(after_guessing(30))
  ratio = game.question_at(7).ratio
  expect left_out_ratios(game) == [ratio] and counted_answers(game).size == 25
  expect counted_answers(game) == answers_of(game).filter(it => it.question.ratio != ratio)
  game.count_again(7)
  expect game == after_guessing(30) and counted_answers(game) == answers_of(game)
}
