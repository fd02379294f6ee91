// Pairs a game's guesses with their questions, and decides which of them count.
import ./answer_lemmas as lemmas
import ./deck { Question, Ratio, ratios_per_set, set_size }
import ./forms { Form, form_count }
import ./game { Game, Guess, Position }

pub data Answer { position: Position, question: Question, guess: Guess }

// How many points too high the guess was. It's negative for one that was too low.
pub fn Answer.miss(self) -> Int { @guess - @question.ratio }

// Only finished sets count, since part of one would test the forms on different ratios.
pub fn answers_of(game: Game) -> List<Answer> {
  claim result.size == game.finished_sets() * set_size
  claim every at, answer in result {
    answer.position == at
      and answer.guess == game.guesses[at]
      and answer.question == game.question_at(at)
  }

  // Over the whole game too, every form has the same ratios, once each.
  claim deck.is_fair(result.map(answer => answer.question))
  claim every form: Form {
    result.count(answer => answer.question.form == form) == game.finished_sets() * ratios_per_set
  }

  questions = deck.deal_sets(game.seed, game.finished_sets())
  List.filled_by(questions.size, position => Answer {
    position,
    question: questions[position],
    guess: game.guesses[position],
  })
}

// The ratios of the struck guesses, once each, with the lowest first.
pub fn left_out_ratios(game: Game) -> List<Ratio> {
  claim every position in game.struck { result.has(game.question_at(position).ratio) }
  claim every ratio in result {
    any position in game.struck { game.question_at(position).ratio == ratio }
  }

  claim result.size <= game.struck.size
  claim every at in 1..result.size { result[at - 1] < result[at] }

  var ratios = List<Ratio>()
  for position in game.struck {
    invariant ratios.all_distinct(ratio => ratio)

    ratios.push_unique(game.question_at(position).ratio)
  }

  ratios.sorted()
}

// What the ranking, the redrawings and the advice go by: every answer whose ratio isn't left out.
pub fn counted_answers(game: Game) -> List<Answer> {
  claim every answer in result {
    answers_of(game).has(answer) and not game.struck.has(answer.position)
  }

  claim every answer in answers_of(game) {
    result.has(answer) == not left_out_ratios(game).has(answer.question.ratio)
  }

  // Whatever is struck out, all five forms are scored on the same ratios.
  claim deck.is_fair(result.map(answer => answer.question))

  // A form only loses one guess for each ratio, so it's never left with too few to have a scatter.
  spec ratios_left_in = game.finished_sets() * ratios_per_set - left_out_ratios(game).size
  claim result.size == form_count * ratios_left_in
  claim every form: Form {
    result.count(it => it.question.form == form) == ratios_left_in
  }

  (answers, left_out) = (answers_of(game), left_out_ratios(game))
  counted = answers.filter(answer => not left_out.has(answer.question.ratio))
  proof lemmas.leaving_out_ratios_is_fair(answers, left_out)
  proof lemmas.each_answer_has_one_form(counted)
  counted
}

// Two games that differ only in their guesses at the ratios that are left out give the results the
// same answers, and the same charts to redraw.
pub proof fn left_out_guesses_count_for_nothing(a: Game, b: Game) {
  require a.seed == b.seed and a.struck == b.struck and a.guesses.size == b.guesses.size
  require every at, guess in a.guesses {
    left_out_ratios(a).has(a.question_at(at).ratio) or b.guesses[at] == guess
  }

  claim counted_answers(a) == counted_answers(b)
  claim every answer in counted_answers(a) {
    a.ledger_for(answer.position, answer.question) == b.ledger_for(answer.position, answer.question)
  }

  proof lemmas.only_left_out_answers_differ(answers_of(a), answers_of(b), left_out_ratios(a))
}

// The quiz draws `ledger_for(position, question_at(position))`, and the results draw each answer's
// chart again. It's the same chart, and it has the ratio that the guess is scored against.
pub proof fn charts_show_what_is_scored(game: Game) {
  claim every at, answer in answers_of(game) {
    game.ledger_for(at, game.question_at(at)).shows(answer.question.ratio)
      and game.ledger_for(answer.position, answer.question)
        == game.ledger_for(at, game.question_at(at))
  }
}
