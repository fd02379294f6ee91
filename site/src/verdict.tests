import ./score { Score }

// The errors go to the forms in their usual order, and each has a scatter of 0.6 points.
fn ranked(errors: [Int]) -> List<Standing> {
  ranking.rank(List.filled_by(5, at => Score { form: Form.all[at], error: errors[at], scatter: 6 }))
}

test "the headline names every form that shares the place that it speaks of" {
  expect headline(ranked([10, 10, 10, 90, 10])) == "Balloons fool you most."
  expect headline(ranked([10, 95, 90, 10, 10])) == "Pie slices and stacked bars fool you most."
  expect headline(ranked([10, 90, 90, 90, 90])) == "You read aligned bars best."
  expect headline(ranked([10, 90, 12, 90, 90])) == "You read aligned bars and pie slices best."
}

test "a chain of close calls has no winner, though its ends are told apart" {
  standings = ranked([10, 20, 30, 40, 50])
  expect headline(standings) == "You read aligned bars better than shades."
  expect summary(standings).starts_with("Your average miss runs from 1.0 to 5.0 points, but")
  expect standings.map(it => place(standings, it)) == ["=1", "=1", "=1", "=1", "=1"]
  expect comparison(standings, standings[0]) == "Clearly ahead of pie slices, balloons and shades"
  expect comparison(standings, standings[3]) is none
}

expect headline(ranked([10, 14, 18, 20, 22])) == "It’s too close to call."
expect headline(ranked([0, 0, 0, 0, 0])) == "Nothing fools you."

expect summary(ranked([30, 30, 30, 30, 30]))
  == "You missed by 3.0 points on average, whatever the form."
