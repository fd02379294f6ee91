import ./deck { Question }
import ./forms { Form }
import ./game { Answer, Game, Guess }

// Answers the chart that's waiting, and begins the next set first if need be.
pub fn send(edit game: Game, percent: Guess) {
  game.play()
  game.answer(game.asking() else panic("the game is over"), percent)
}

// The game after these guesses, in the order asked, and then strikes at these positions.
pub fn played(seed: u32, guesses: [Int], struck: [Int] = []) -> Game {
  var game = Game(seed)
  for percent in guesses { send(edit game, percent) }
  for position in struck { game.strike(position) }
  game
}

// Guesses for a game in which it doesn't matter what was guessed.
pub fn fifties(count: Int) -> List<Int> { List.filled(count, 50) }

// Each pair is a true ratio and the guess at it.
pub fn answers_for(form: Form, pairs: [(Int, Int)]) -> List<Answer> {
  pairs.map(((ratio, guess)) => Answer { position: 0, question: Question { form, ratio }, guess })
}

pub const budget = """
  Rent: $1,200
  Food: 432
  Wages: 1,152
  Travel: 408.5
  Stamps: 3
  Fines: 0
  """

// Types these thousandths as "Item 1", "Item 2" and so on.
pub fn lines_for(amounts: [Int]) -> Text {
  List
    .filled_by(amounts.size, at => {
      "Item {at + 1}: {amounts[at] / 1000}.{(amounts[at] % 1000).zero_pad(3)}"
    })
    .join("\n")
}
