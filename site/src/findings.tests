import ./helpers { after_guessing }

test "there are no findings until a set is finished, and part of the next changes none" {
  expect findings_of(after_guessing(29)) is none
  expect findings_of(after_guessing(30))?.counted.size == 30
  expect findings_of(after_guessing(59)) == findings_of(after_guessing(30))
}

test "a form's curve is fitted to just its own guesses that count" {
  var game = after_guessing(30)
  game.strike(7)
  (found, form) = (findings_of(game) else panic("a set is finished"), each(Form.all))
  sight = found.sight_of(form)
  expect sight.answers.size == 5 and sight.eye == perception.fit(sight.answers)
  for answer in sight.answers {
    expect answer.question.form == form and answer.question.ratio != game.question_at(7).ratio
  }
}
