// A player's progress. It's all that is saved, since the seed gives back every chart.
import json { Json }
import random
import ./deck { Question, Ratio, max_sets, ratios_per_set, set_size }
import ./forms { Form, form_count }
import ./ledger { Ledger }

pub type Guess = Int where 0 <= it <= 100

// Where a question comes in the whole game, counting from zero.
pub type Position = Int where 0 <= it < max_sets * set_size

pub const max_strikes = 2

pub data Answer { position: Position, question: Question, guess: Guess }

// How many points too high the guess was. It's negative for one that was too low.
pub fn Answer.miss(self) -> Int { @guess - @question.ratio }

pub type Game {
  pub readonly seed: u32,
  pub readonly guesses: List<Guess>,
  pub readonly is_playing: Bool,
  // How many questions the player has gone back from the first unanswered one.
  pub readonly steps_back: Int = 0,
  // The guesses that the player has struck out as slips.
  pub readonly struck: List<Position> = [],
}
  claim @guesses.size <= max_sets * set_size
  claim if @is_playing { @guesses.size < max_sets * set_size }
  // A finished set has had its right answers shown, so there's no going back into it.
  claim 0 <= @steps_back <= @guesses.size % set_size
  claim @struck.size <= max_strikes
  // This is spelled out, since a claim that uses `all_distinct` isn't tested when a save is read.
  // allow(slow-guard): the claim above has already refused a long list.
  claim every later in 0..@struck.size {
    every earlier in 0..later { @struck[earlier] != @struck[later] }
  }
  // Only a guess in a finished set can be struck.
  claim every position in @struck { position < @guesses.size / set_size * set_size }
  // Only `erase` can lose a guess, or make it another game.
  claim every method except [erase] { @seed == old @seed and @guesses.size >= old @guesses.size }
  // Playing on neither adds a strike nor loses one.
  claim every method except [strike, count_again, erase] { @struck == old @struck }

pub Game is Json

pub type AlreadyGone {}
pub type TooManyStrikes {}

pub fn Game.new(seed: u32) -> Game { Game { seed, guesses: [], is_playing: false } }

pub fn Game.finished_sets(self) -> Int {
  claim result * set_size <= @guesses.size < (result + 1) * set_size

  @guesses.size / set_size
}

pub fn Game.answered_in_set(self) -> Int { @guesses.size % set_size }

pub fn Game.has_more(self) -> Bool { @finished_sets() < max_sets }

pub fn Game.play(edit self) {
  claim @seed == old @seed and @guesses == old @guesses and @steps_back == old @steps_back
  claim @is_playing == (@guesses.size < max_sets * set_size)

  @is_playing = @has_more()
}

pub fn Game.pause(edit self) {
  claim identical(self, Game { ..old self, is_playing: false })

  @is_playing = false
}

// The position of the question that's waiting for an answer, if there is one.
pub fn Game.asking(self) -> Position? {
  claim if result is some(position) {
    @is_playing and position == @guesses.size - @steps_back
  } else {
    not @is_playing
  }

  if @is_playing { Position.of(@guesses.size - @steps_back) } else { none }
}

// The guess that the waiting question already has, if the player has gone back to it.
pub fn Game.standing_guess(self) -> Guess? { @guesses.get(try @asking()) }

// A guess says which question it's for, so one that's sent twice, or from a tab that has fallen
// behind, can't land on the next. Play stops at the end of each set.
pub fn Game.answer(edit self, position: Position, guess: Guess) {
  spec is_awaited = old @is_playing and position == old @guesses.size - old @steps_back
  claim if is_awaited {
    @guesses.size == max(old @guesses.size, position + 1)
      and @guesses[position] == guess
      and @guesses.size - @steps_back == position + 1
  } else {
    identical(self, old self)
  }

  claim @seed == old @seed
  claim if is_awaited { @is_playing == (@finished_sets() == old @finished_sets()) }

  // No other guess is lost or changed, and nor is one whose right answer has been shown.
  claim every at, earlier in old @guesses {
    if at != position or at < old @finished_sets() * set_size { @guesses.get(at) == earlier }
  }

  if @asking() != position { return }
  if @steps_back > 0 {
    @guesses[position] = guess
    @steps_back -= 1
  } else {
    @guesses.push(guess)
    if @guesses.size % set_size == 0 { @is_playing = false }
  }
}

// Asks the question before this one again, unless that's in a finished set.
pub fn Game.go_back(edit self) {
  // Going back loses no guess.
  claim @guesses == old @guesses
  claim @seed == old @seed and @is_playing == old @is_playing

  spec starts_set = (old @guesses.size - old @steps_back) % set_size == 0
  claim @steps_back == old @steps_back + if starts_set { 0 } else { 1 }

  if @steps_back < @answered_in_set() { @steps_back += 1 }
}

// `asked_about` is the game as it was when the player was asked. Another tab may have played on
// since, or erased it, or replaced it. A game is known by its seed, and an erased one has no
// guesses.
pub fn Game.erase(edit self, asked_about: Game) {
  claim succeeds == (old @seed == asked_about.seed and old @guesses.size > 0)
  claim if fails { identical(self, old self) } else { @guesses.is_empty() and not @is_playing }
  claim if succeeds { @struck.is_empty() }

  if @seed != asked_about.seed or @guesses.is_empty() { fail AlreadyGone {} }
  self = Game(0)
}

pub fn Game.has_strike_left(self) -> Bool {
  claim result == (@struck.size < 2)

  @struck.size < max_strikes
}

// A strike that's sent twice counts once, and one at a guess that isn't scored does nothing.
pub fn Game.strike(edit self, position: Position) {
  spec is_counted = position < old @finished_sets() * set_size and not (old @struck).has(position)
  claim fails == (is_counted and old @struck.size == 2)
  claim @struck == if succeeds and is_counted { old @struck + [position] } else { old @struck }

  // Striking changes and loses no guess.
  claim identical(self, Game { ..old self, struck: @struck })

  if position >= @finished_sets() * set_size or @struck.has(position) { return }
  if not @has_strike_left() { fail TooManyStrikes {} }
  @struck.push(position)
}

pub fn Game.count_again(edit self, position: Position) {
  claim @struck == (old @struck).filter(other => other != position)
  claim identical(self, Game { ..old self, struck: @struck })

  @struck.retain(other => other != position)
}

pub fn Game.question_at(self, position: Position) -> Question {
  deck.deal(@seed, position / set_size)[position % set_size]
}

pub fn Game.ledger_for(self, position: Position, question: Question) -> Ledger {
  claim result.shows(question.ratio)

  // The deck uses the seed's first few streams.
  var rng = random.stream(@seed, 1 + max_sets + position)
  ledger.make_up(question.ratio, edit rng)
}

// Only finished sets count, since part of one would test the forms on different ratios.
pub fn Game.answers(self) -> List<Answer> {
  claim result.size == @finished_sets() * set_size
  claim every at, answer in result {
    answer.position == at and answer.guess == @guesses[at] and answer.question == @question_at(at)
  }

  // Over the whole game too, every form has the same ratios, once each.
  claim deck.is_fair(result.map(answer => answer.question))
  claim every form: Form {
    result.count(answer => answer.question.form == form) == @finished_sets() * ratios_per_set
  }

  questions = deck.deal_sets(@seed, @finished_sets())
  List.filled_by(questions.size, position => Answer {
    position,
    question: questions[position],
    guess: @guesses[position],
  })
}

// The ratios of the struck guesses, once each, with the lowest first.
pub fn Game.left_out_ratios(self) -> List<Ratio> {
  claim every position in @struck { result.has(@question_at(position).ratio) }
  claim every ratio in result {
    any position in @struck { @question_at(position).ratio == ratio }
  }

  claim result.size <= @struck.size
  claim every at in 1..result.size { result[at - 1] < result[at] }

  var ratios = List<Ratio>()
  for position in @struck {
    invariant ratios.all_distinct(ratio => ratio)

    ratios.push_unique(@question_at(position).ratio)
  }

  ratios.sorted()
}

// What the ranking, the redrawings and the advice go by: every answer whose ratio isn't left out.
pub fn Game.counted_answers(self) -> List<Answer> {
  claim every answer in result { @answers().has(answer) and not @struck.has(answer.position) }
  claim every answer in @answers() {
    result.has(answer) == not @left_out_ratios().has(answer.question.ratio)
  }

  // Whatever is struck out, all five forms are scored on the same ratios.
  claim deck.is_fair(result.map(answer => answer.question))

  // A form only loses one guess for each ratio, so it's never left with too few to have a scatter.
  spec ratios_left_in = @finished_sets() * ratios_per_set - @left_out_ratios().size
  claim result.size == form_count * ratios_left_in
  claim every form: Form {
    result.count(it => it.question.form == form) == ratios_left_in
  }

  (answers, left_out) = (@answers(), @left_out_ratios())
  counted = answers.filter(answer => not left_out.has(answer.question.ratio))
  proof leaving_out_ratios_is_fair(answers, left_out)
  proof each_answer_has_one_form(counted)
  counted
}

// Every form has each ratio once, so leaving some out takes the same questions from them all.
proof fn leaving_out_ratios_is_fair(answers: [Answer], ratios: [Ratio]) {
  spec questions = answers.map(it => it.question)

  require deck.is_fair(questions)
  require ratios.size <= max_strikes and ratios.all_distinct(ratio => ratio)
  require every ratio in ratios {
    any answer in answers { answer.question.ratio == ratio }
  }

  spec kept = answers.filter(answer => not ratios.has(answer.question.ratio))
  claim deck.is_fair(kept.map(it => it.question))
  claim every form: Form {
    kept.count(it => it.question.form == form)
      == answers.count(it => it.question.form == form) - ratios.size
  } by {
    each_ratio_takes_out_one(answers, ratios, form)
  }

  keeps_other_questions(answers, ratios)
}

proof fn keeps_other_questions(answers: [Answer], ratios: [Ratio]) {
  spec questions = answers.map(it => it.question)

  require questions.all_distinct(question => question)

  spec kept = answers.filter(it => not ratios.has(it.question.ratio)).map(it => it.question)
  claim kept.all_distinct(question => question)
  claim every question: Question {
    kept.has(question) == (questions.has(question) and not ratios.has(question.ratio))
  }

  if answers.size > 0 { keeps_other_questions(answers[..answers.size - 1], ratios) }
}

proof fn each_ratio_takes_out_one(answers: [Answer], ratios: [Ratio], form: Form) {
  spec questions = answers.map(it => it.question)

  require questions.all_distinct(question => question)
  require ratios.size <= max_strikes and ratios.all_distinct(ratio => ratio)

  spec kept = answers.filter(answer => not ratios.has(answer.question.ratio))
  claim answers.count(it => it.question.form == form) - kept.count(it => it.question.form == form)
    == ratios.count(ratio => questions.has(Question { form, ratio }))

  if answers.size > 0 {
    each_ratio_takes_out_one(answers[..answers.size - 1], ratios, form)
  }
}

proof fn each_answer_has_one_form(answers: [Answer]) {
  claim answers.size == Form.all.sum(form => answers.count(it => it.question.form == form))

  if answers.size > 0 { each_answer_has_one_form(answers[..answers.size - 1]) }
}

// Two games that differ only in their guesses at the ratios that are left out give the results the
// same answers, and the same charts to redraw.
pub proof fn left_out_guesses_count_for_nothing(a: Game, b: Game) {
  require a.seed == b.seed and a.struck == b.struck and a.guesses.size == b.guesses.size
  require every at, guess in a.guesses {
    a.left_out_ratios().has(a.question_at(at).ratio) or b.guesses[at] == guess
  }

  claim a.counted_answers() == b.counted_answers()
  claim every answer in a.counted_answers() {
    a.ledger_for(answer.position, answer.question) == b.ledger_for(answer.position, answer.question)
  }

  proof only_left_out_answers_differ(a.answers(), b.answers(), a.left_out_ratios())
}

proof fn only_left_out_answers_differ(a: [Answer], b: [Answer], ratios: [Ratio]) {
  require a.size == b.size
  require every at, answer in a {
    b[at].question == answer.question and (ratios.has(answer.question.ratio) or b[at] == answer)
  }

  claim a.filter(it => not ratios.has(it.question.ratio))
    == b.filter(it => not ratios.has(it.question.ratio))

  if a.size > 0 {
    only_left_out_answers_differ(a[..a.size - 1], b[..b.size - 1], ratios)
  }
}

spec fn struck_and_counted_again(game: Game, position: Position) -> Game fails TooManyStrikes {
  var after = copy game
  after.strike(position)
  after.count_again(position)
  after
}

pub proof fn counting_again_undoes_a_strike(game: Game, position: Position) {
  require game.has_strike_left() and not game.struck.has(position)
  claim identical(struck_and_counted_again(game, position), game)
}

// The quiz draws `ledger_for(position, question_at(position))`, and the results draw each answer's
// chart again. It's the same chart, and it has the ratio that the guess is scored against.
pub proof fn charts_show_what_is_scored(game: Game) {
  claim every at, answer in game.answers() {
    game.ledger_for(at, game.question_at(at)).shows(answer.question.ratio)
      and game.ledger_for(answer.position, answer.question)
        == game.ledger_for(at, game.question_at(at))
  }
}

// Reads what someone typed, such as "42" or "42 %".
pub fn parse_guess(typed: Str) -> Guess? {
  digits = typed.trim().strip_suffix("%") else typed
  Guess.of(try digits.trim().to_int())
}
