// A player's progress, and the moves that change it. It's all that is saved, since the seed gives
// back every chart.
import json { Json }
import random
import ./deck { Question, max_sets, set_size }
import ./ledger { Ledger }

pub type Guess = Int where 0 <= it <= 100

// Where a question comes in the whole game, counting from zero.
pub type Position = Int where 0 <= it < max_sets * set_size

pub const max_strikes = 2

pub type Game {
  pub readonly seed: u32,
  pub readonly guesses: List<Guess>,
  pub readonly is_playing: Bool,
  // How many questions the player has gone back from the first unanswered one.
  pub readonly steps_back: Int = 0,
  // The guesses that the player has struck out as slips.
  pub readonly struck: List<Position> = [],
}
  claim @guesses.size <= max_sets * set_size
  claim if @is_playing { @guesses.size < max_sets * set_size }
  // A finished set has had its right answers shown, so there's no going back into it.
  claim 0 <= @steps_back <= @guesses.size % set_size
  claim @struck.size <= max_strikes
  // This is spelled out, since a claim that uses `all_distinct` isn't tested when a save is read.
  // allow(slow-guard): the claim above has already refused a long list.
  claim every later in 0..@struck.size {
    every earlier in 0..later { @struck[earlier] != @struck[later] }
  }
  // Only a guess in a finished set can be struck.
  claim every position in @struck { position < @guesses.size / set_size * set_size }
  // Only `erase` can lose a guess, or make it another game.
  claim every method except [erase] { @seed == old @seed and @guesses.size >= old @guesses.size }
  // Playing on neither adds a strike nor loses one.
  claim every method except [strike, count_again, erase] { @struck == old @struck }

pub Game is Json

pub type AlreadyGone {}
pub type TooManyStrikes {}

pub fn Game.new(seed: u32) -> Game { Game { seed, guesses: [], is_playing: false } }

// A game is known by its seed, so it's still the same one when it has gained guesses.
pub fn Game.is_same_as(self, other: Game) -> Bool { @seed == other.seed }

pub fn Game.finished_sets(self) -> Int {
  claim result * set_size <= @guesses.size < (result + 1) * set_size

  @guesses.size / set_size
}

pub fn Game.answered_in_set(self) -> Int { @guesses.size % set_size }

pub fn Game.has_more(self) -> Bool { @finished_sets() < max_sets }

pub fn Game.play(edit self) {
  claim @seed == old @seed and @guesses == old @guesses and @steps_back == old @steps_back
  claim @is_playing == (@guesses.size < max_sets * set_size)

  @is_playing = @has_more()
}

pub fn Game.pause(edit self) {
  claim identical(self, Game { ..old self, is_playing: false })

  @is_playing = false
}

// The position of the question that's waiting for an answer, if there is one.
pub fn Game.asking(self) -> Position? {
  claim if result is some(position) {
    @is_playing and position == @guesses.size - @steps_back
  } else {
    not @is_playing
  }

  if @is_playing { Position.of(@guesses.size - @steps_back) } else { none }
}

// The guess that the waiting question already has, if the player has gone back to it.
pub fn Game.standing_guess(self) -> Guess? { @guesses.get(try @asking()) }

// A guess says which question it's for, so one that's sent twice, or from a tab that has fallen
// behind, can't land on the next. Play stops at the end of each set.
pub fn Game.answer(edit self, position: Position, guess: Guess) {
  spec is_awaited = old @is_playing and position == old @guesses.size - old @steps_back
  claim if is_awaited {
    @guesses.size == max(old @guesses.size, position + 1)
      and @guesses[position] == guess
      and @guesses.size - @steps_back == position + 1
  } else {
    identical(self, old self)
  }

  claim @seed == old @seed
  claim if is_awaited { @is_playing == (@finished_sets() == old @finished_sets()) }

  // No other guess is lost or changed, and nor is one whose right answer has been shown.
  claim every at, earlier in old @guesses {
    if at != position or at < old @finished_sets() * set_size { @guesses.get(at) == earlier }
  }

  if @asking() != position { return }
  if @steps_back > 0 {
    @guesses[position] = guess
    @steps_back -= 1
  } else {
    @guesses.push(guess)
    if @guesses.size % set_size == 0 { @is_playing = false }
  }
}

// Asks the question before this one again, unless that's in a finished set.
pub fn Game.go_back(edit self) {
  // Going back loses no guess.
  claim @guesses == old @guesses
  claim @seed == old @seed and @is_playing == old @is_playing

  spec starts_set = (old @guesses.size - old @steps_back) % set_size == 0
  claim @steps_back == old @steps_back + if starts_set { 0 } else { 1 }

  if @steps_back < @answered_in_set() { @steps_back += 1 }
}

// `asked_about` is the game as it was when the player was asked. Another tab may have played on
// since, or erased it, or replaced it. An erased game has no guesses.
pub fn Game.erase(edit self, asked_about: Game) {
  claim succeeds == (old @seed == asked_about.seed and old @guesses.size > 0)
  claim if fails { identical(self, old self) } else { @guesses.is_empty() and not @is_playing }
  claim if succeeds { @struck.is_empty() }

  if not @is_same_as(asked_about) or @guesses.is_empty() { fail AlreadyGone {} }
  self = Game(0)
}

pub fn Game.has_strike_left(self) -> Bool {
  claim result == (@struck.size < 2)

  @struck.size < max_strikes
}

// A strike that's sent twice counts once, and one at a guess that isn't scored does nothing.
pub fn Game.strike(edit self, position: Position) {
  spec is_counted = position < old @finished_sets() * set_size and not (old @struck).has(position)
  claim fails == (is_counted and old @struck.size == 2)
  claim @struck == if succeeds and is_counted { old @struck + [position] } else { old @struck }

  // Striking changes and loses no guess.
  claim identical(self, Game { ..old self, struck: @struck })

  if position >= @finished_sets() * set_size or @struck.has(position) { return }
  if not @has_strike_left() { fail TooManyStrikes {} }
  @struck.push(position)
}

pub fn Game.count_again(edit self, position: Position) {
  claim @struck == (old @struck).filter(other => other != position)
  claim identical(self, Game { ..old self, struck: @struck })

  @struck.retain(other => other != position)
}

// Counting a struck guess again gives back the very same game, and so the same results.
pub proof fn counting_again_undoes_a_strike(game: Game, position: Position) {
  require game.has_strike_left() and not game.struck.has(position)
  claim identical(struck_and_counted_again(game, position), game)
}

spec fn struck_and_counted_again(game: Game, position: Position) -> Game fails TooManyStrikes {
  var after = copy game
  after.strike(position)
  after.count_again(position)
  after
}

pub fn Game.question_at(self, position: Position) -> Question {
  deck.deal(@seed, position / set_size)[position % set_size]
}

pub fn Game.ledger_for(self, position: Position, question: Question) -> Ledger {
  claim result.shows(question.ratio)

  // The deck uses the seed's first few streams.
  var rng = random.stream(@seed, 1 + max_sets + position)
  ledger.make_up(question.ratio, edit rng)
}
