import ./answers { Answer }
import ./deck { Question }
import ./forms { Form }
import ./game { Game, Guess }
import ./numbers { Numbers, reading_of }
import ./ranking { Standing }
import ./score { Score }

// The tests' figures were worked out by hand for the ratios of two games.
//
// The known game is for tests that need particular charts, since game.tests pins the order of all
// 90 of them. Its first set has the ratios 19, 37, 38, 54, 79 and 87.
pub const known_seed: u32 = 7

// The example game is for tests that list a player's misses, ratio by ratio. The owner's examples
// use it, and so do the figures for luck in README.md.
pub const example_seed: u32 = 11
pub const first_ratios = [13, 30, 45, 55, 77, 91]

// Answers the chart that's waiting, and begins the next set first if need be.
pub fn send(edit game: Game, percent: Guess) {
  game.play()
  game.answer(game.asking() else panic("the game is over"), percent)
}

// The game after these guesses, in the order asked, and then strikes at these positions.
pub fn played(seed: u32, guesses: [Int], struck: [Int] = []) -> Game {
  var game = Game(seed)
  for percent in guesses { send(edit game, percent) }
  for position in struck { game.strike(position) }
  game
}

// Each guess is its own position, so that it can be told from the others.
pub fn after_guessing(count: Int) -> Game { played(5, List.filled_by(count, position => position)) }

// Guesses for a game in which it doesn't matter what was guessed.
pub fn fifties(count: Int) -> List<Int> { List.filled(count, 50) }

// Each pair is a true ratio and the guess at it.
pub fn answers_for(form: Form, pairs: [(Int, Int)]) -> List<Answer> {
  pairs.map(((ratio, guess)) => Answer { position: 0, question: Question { form, ratio }, guess })
}

// Each pair is an error and its scatter, in tenths. They go to the forms in their usual order.
pub fn ranking_for(pairs: [(Int, Int)]) -> List<Standing> {
  ranking.rank(List.filled_by(pairs.size, at => Score {
    form: Form.all[at],
    error: pairs[at].0,
    scatter: pairs[at].1,
  }))
}

// This is the example in README.md.
pub const budget = """
  Rent: $1,200
  Food: 432
  Wages: 1,152
  Travel: 408.5
  Stamps: 3
  Fines: 0
  """

pub fn numbers_in(text: Str) -> Numbers {
  match reading_of(text) {
    :accepted(accepted, _) => accepted
    :refused(refusal) => panic("{refusal.message()}")
  }
}

// Types these thousandths as "Item 1", "Item 2" and so on.
pub fn lines_for(amounts: [Int]) -> Text {
  List
    .filled_by(amounts.size, at => {
      "Item {at + 1}: {amounts[at] / 1000}.{(amounts[at] % 1000).zero_pad(3)}"
    })
    .join("\n")
}
