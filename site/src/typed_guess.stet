// Reads the guess that the player has typed.
import ./game { Guess }

// It takes "42" and "42 %" alike.
pub fn parse_guess(typed: Str) -> Guess? {
  digits = typed.trim().strip_suffix("%") else typed
  Guess.of(try digits.trim().to_int())
}
