fn ratios_in(questions: [Question], form: Form) -> List<Ratio> {
  questions.filter(question => question.form == form).map(question => question.ratio)
}

test "every form gets the same six ratios, from small to large" (seed: u32, set: SetIndex) {
  questions = deal(seed, set)
  ratios = ratios_in(questions, :aligned).sorted()
  expect ratios.map(ratio => (ratio - 10) / 14) == [0, 1, 2, 3, 4, 5]
  for form in Form.all { expect ratios_in(questions, form).sorted() == ratios }
}

test "each run of five has every form, and nothing comes twice in a row" (seed: u32) {
  questions = deal(seed, 0)
  for run in questions.chunks(5) { expect Set.of(run.map(question => question.form)).size == 5 }
  for at in 1..30 {
    expect questions[at].form != questions[at - 1].form
    expect questions[at].ratio != questions[at - 1].ratio
  }
}

test "a later set brings new ratios" (seed: u32) {
  ratios = List.filled_by(3, set => ratios_in(deal(seed, set), :slices)).flat_map(it => it)
  expect Set.of(ratios).size == 18
}

test "each form meets the ratios in an order of its own" {
  questions = deal(7, 0)
  expect Set.of(Form.all.map(form => ratios_in(questions, form))).size == 5
}

test "the shuffle favors no form and no size of ratio for the first question" {
  firsts = List.filled_by(150, seed => deal(u32(seed), 0)[0])
  for form in Form.all { expect 18 <= firsts.count(first => first.form == form) <= 42 }
  for range in 0..6 {
    expect 13 <= firsts.count(first => (first.ratio - 10) / 14 == range) <= 37
  }
}
