// The game in this tab, the guess that hasn't been sent yet, and the moves that the buttons make.
import widgets/dialog
import widgets/toasts
import ./findings { findings_of }
import ./game { AlreadyGone, Game, Position, TooManyStrikes }
import ./save { saved_game }
import ./slip_notes
import ./typed_guess { parse_guess }

live saved = saved_game(on.outside_change: @draft = none)
pub live current = @saved.value
pub live findings = findings_of(@current)

// Until the player types or slides, the field shows any guess that the chart already has.
var draft: Text? = none
pub live typed: Text = @draft else (@current.standing_guess().map(guess => "{guess}") else "")
pub live guess = parse_guess(@typed)

pub fn set_typed(text: Str) { @draft = text }

// Carries on where the player left off. A game that has no guesses yet gets new charts.
pub fn play() {
  seed = u32(Random.below(1 << 32))
  @saved.change(game => {
    if game.guesses.is_empty() and not game.is_playing { game = Game(seed) }
    game.play()
  })

  @draft = none
}

pub action start_over() {
  skip if running

  asked_about = @current
  detail = "Your guesses will be erased, and you’ll get new charts."
  if await dialog.confirm(
    "Start over?",
    detail: detail,
    accept: "Erase my guesses",
    is_destructive: true,
  ) {
    @saved.change(game => game.erase(asked_about)) catch AlreadyGone(_) {
      toasts.show("That game is already gone, so nothing was erased.")
    }
  }
}

pub fn pause() { @saved.change(game => game.pause()) }

pub fn go_back() {
  @saved.change(game => game.go_back())
  @draft = none
}

// A move at one of this game's charts mustn't land on another game. This tab may not have heard yet
// that its game has been replaced, and then the move is dropped.
fn change_this_game<E>(make_move: pure fn(edit Game) fails E) fails E {
  shown = @current
  @saved.change(game => if game.is_same_as(shown) { make_move(edit game) })
}

pub fn answer(position: Position) {
  sent = @guess else return
  change_this_game(game => game.answer(position, sent))
  @draft = none
}

// Another tab may have used up the strikes since this one made its offer.
pub fn strike(position: Position) {
  change_this_game(game => game.strike(position)) catch TooManyStrikes(_) {
    toasts.show(slip_notes.no_strike_left)
  }
}

pub fn count_again(position: Position) { change_this_game(game => game.count_again(position)) }
