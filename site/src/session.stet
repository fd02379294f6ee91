// The page's state: the saved game, and the guess that hasn't been sent yet.
import storage
import widgets/dialog
import ./game { Game, Position, parse_guess }

live saved = storage.slot("game", Game(0), on.outside_change: @typed = "")

pub live current = @saved.value

pub var typed = ""
pub live guess = parse_guess(@typed)

pub fn set_typed(text: Str) { @typed = text }

// Carries on from the last answer. A game that has none yet gets new charts.
pub fn play() {
  seed = u32(Random.below(1 << 32))
  @saved.change(game => {
    if game.guesses.is_empty() and not game.is_playing { game = Game(seed) }
    game.play()
  })

  @typed = ""
}

pub action start_over() {
  skip if running

  detail = "Your guesses will be erased, and you’ll get new charts."
  if await dialog.confirm(
    "Start over?",
    detail: detail,
    accept: "Erase my guesses",
    is_destructive: true,
  ) {
    @saved.set(Game(0))
  }
}

pub fn pause() { @saved.change(game => game.pause()) }

pub fn answer(position: Position) {
  sent = @guess else return

  // Another tab may have just started a game with other charts.
  seed = @current.seed
  @saved.change(game => if game.seed == seed { game.answer(position, sent) })
  @typed = ""
}

// The earlier guess goes back in the field, to be changed or sent again.
pub fn go_back() {
  earlier = @saved.change(game => game.take_back()) else return
  @typed = "{earlier}"
}
