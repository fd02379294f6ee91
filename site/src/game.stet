// A player's progress. It's all that is saved, since the seed gives back every chart.
import json { Json }
import random
import ./deck { Question, max_sets, ratios_per_set, set_size }
import ./forms { Form }
import ./ledger { Ledger }

pub type Guess = Int where 0 <= it <= 100

// Where a question comes in the whole game, counting from zero.
pub type Position = Int where 0 <= it < max_sets * set_size

pub data Answer { position: Position, question: Question, guess: Guess }

// How many points too high the guess was. It's negative for one that was too low.
pub fn Answer.miss(self) -> Int { @guess - @question.ratio }

pub type Game {
  pub readonly seed: u32,
  pub readonly guesses: List<Guess>,
  pub readonly is_playing: Bool,
}
  claim @guesses.size <= max_sets * set_size
  claim if @is_playing { @guesses.size < max_sets * set_size }

pub Game is Json

pub fn Game.new(seed: u32) -> Game { Game { seed, guesses: [], is_playing: false } }

pub fn Game.finished_sets(self) -> Int {
  claim result * set_size <= @guesses.size < (result + 1) * set_size

  @guesses.size / set_size
}

pub fn Game.answered_in_set(self) -> Int { @guesses.size % set_size }

pub fn Game.has_more(self) -> Bool { @finished_sets() < max_sets }

pub fn Game.play(edit self) {
  claim @seed == old @seed and @guesses == old @guesses
  claim @is_playing == (@guesses.size < max_sets * set_size)

  @is_playing = @has_more()
}

pub fn Game.pause(edit self) {
  claim @seed == old @seed and @guesses == old @guesses and not @is_playing

  @is_playing = false
}

// The position of the question that's waiting for an answer, if there is one.
pub fn Game.asking(self) -> Position? {
  claim if result is some(position) {
    @is_playing and position == @guesses.size
  } else {
    not @is_playing
  }

  if @is_playing { Position.of(@guesses.size) } else { none }
}

// A guess says which question it's for, so one that's sent twice, or from a tab that has fallen
// behind, can't land on the next. Play stops at the end of each set.
pub fn Game.answer(edit self, position: Position, guess: Guess) {
  spec is_awaited = old @is_playing and position == old @guesses.size
  claim if is_awaited { @guesses == old @guesses + [guess] } else { identical(self, old self) }
  claim @seed == old @seed
  claim if is_awaited { @is_playing == (@finished_sets() == old @finished_sets()) }

  if @asking() != position { return }
  @guesses.push(guess)
  if @guesses.size % set_size == 0 { @is_playing = false }
}

// Takes back the latest guess, and returns it.
pub fn Game.take_back(edit self) -> Guess? {
  // Going back loses no guess.
  claim @guesses == old @guesses

  // A finished set has had its right answers shown, so its guesses stand.
  claim @finished_sets() == old @finished_sets()
  claim (result is none) == (old @guesses.size % set_size == 0)
  claim if result is some(guess) {
    @guesses + [guess] == old @guesses and @seed == old @seed and @is_playing == old @is_playing
  } else {
    identical(self, old self)
  }

  if @answered_in_set() == 0 { return none }
  @guesses.pop()
}

pub fn Game.question_at(self, position: Position) -> Question {
  deck.deal(@seed, position / set_size)[position % set_size]
}

pub fn Game.ledger_for(self, position: Position, question: Question) -> Ledger {
  claim result.shows(question.ratio)

  // The deck uses the seed's first few streams.
  var rng = random.stream(@seed, 1 + max_sets + position)
  ledger.make_up(question.ratio, edit rng)
}

// Only finished sets count, since part of one would test the forms on different ratios.
pub fn Game.answers(self) -> List<Answer> {
  claim result.size == @finished_sets() * set_size
  claim every at, answer in result {
    answer.position == at and answer.guess == @guesses[at] and answer.question == @question_at(at)
  }

  // Over the whole game too, every form has the same ratios, once each.
  claim deck.is_fair(result.map(answer => answer.question))
  claim every form: Form {
    result.count(answer => answer.question.form == form) == @finished_sets() * ratios_per_set
  }

  questions = deck.deal_sets(@seed, @finished_sets())
  List.filled_by(questions.size, position => Answer {
    position,
    question: questions[position],
    guess: @guesses[position],
  })
}

// The quiz draws `ledger_for(position, question_at(position))`, and the results draw each answer's
// chart again. It's the same chart, and it has the ratio that the guess is scored against.
pub proof fn charts_show_what_is_scored(game: Game) {
  claim every at, answer in game.answers() {
    game.ledger_for(at, game.question_at(at)).shows(answer.question.ratio)
      and game.ledger_for(answer.position, answer.question)
        == game.ledger_for(at, game.question_at(at))
  }
}

// Reads what someone typed, such as "42" or "42 %".
pub fn parse_guess(typed: Str) -> Guess? {
  digits = typed.trim().strip_suffix("%") else typed
  Guess.of(try digits.trim().to_int())
}
