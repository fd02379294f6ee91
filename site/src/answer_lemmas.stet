// The lemmas behind the claims in answers.stet. Each one that calls itself is an induction over the
// list of answers.
import ./answers { Answer }
import ./deck { Question, Ratio }
import ./forms { Form }
import ./game { max_strikes }

// Every form has each ratio once, so leaving some out takes the same questions from them all.
pub proof fn leaving_out_ratios_is_fair(answers: [Answer], ratios: [Ratio]) {
  spec questions = answers.map(it => it.question)

  require deck.is_fair(questions)
  require ratios.size <= max_strikes and ratios.all_distinct(ratio => ratio)
  require every ratio in ratios {
    any answer in answers { answer.question.ratio == ratio }
  }

  spec kept = answers.filter(answer => not ratios.has(answer.question.ratio))
  claim deck.is_fair(kept.map(it => it.question))
  claim every form: Form {
    kept.count(it => it.question.form == form)
      == answers.count(it => it.question.form == form) - ratios.size
  } by {
    each_ratio_takes_out_one(answers, ratios, form)
  }

  keeps_other_questions(answers, ratios)
}

// The first half of that: every question at another ratio is still there, once, so the rest is
// fair.
proof fn keeps_other_questions(answers: [Answer], ratios: [Ratio]) {
  spec questions = answers.map(it => it.question)

  require questions.all_distinct(question => question)

  spec kept = answers.filter(it => not ratios.has(it.question.ratio)).map(it => it.question)
  claim kept.all_distinct(question => question)
  claim every question: Question {
    kept.has(question) == (questions.has(question) and not ratios.has(question.ratio))
  }

  if answers.size > 0 { keeps_other_questions(answers[..answers.size - 1], ratios) }
}

// The second half: no question comes twice, so a form loses one answer for each of those ratios
// that it was asked about, and no more.
proof fn each_ratio_takes_out_one(answers: [Answer], ratios: [Ratio], form: Form) {
  spec questions = answers.map(it => it.question)

  require questions.all_distinct(question => question)
  require ratios.size <= max_strikes and ratios.all_distinct(ratio => ratio)

  spec kept = answers.filter(answer => not ratios.has(answer.question.ratio))
  claim answers.count(it => it.question.form == form) - kept.count(it => it.question.form == form)
    == ratios.count(ratio => questions.has(Question { form, ratio }))

  if answers.size > 0 {
    each_ratio_takes_out_one(answers[..answers.size - 1], ratios, form)
  }
}

// This gets the number of answers that count from the number in each form.
pub proof fn each_answer_has_one_form(answers: [Answer]) {
  claim answers.size == Form.all.sum(form => answers.count(it => it.question.form == form))

  if answers.size > 0 { each_answer_has_one_form(answers[..answers.size - 1]) }
}

// Two lists that differ only at these ratios are the same once those are left out.
pub proof fn only_left_out_answers_differ(a: [Answer], b: [Answer], ratios: [Ratio]) {
  require a.size == b.size
  require every at, answer in a {
    b[at].question == answer.question and (ratios.has(answer.question.ratio) or b[at] == answer)
  }

  claim a.filter(it => not ratios.has(it.question.ratio))
    == b.filter(it => not ratios.has(it.question.ratio))

  if a.size > 0 {
    only_left_out_answers_differ(a[..a.size - 1], b[..b.size - 1], ratios)
  }
}
