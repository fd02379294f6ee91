// Keeps the game in the browser, the same in every tab, and where it outlasts a kill.
import storage
import ./game { Game }

// `on.outside_change` runs when the game is changed by anything but this tab's own move.
pub helper saved_game(on.outside_change) {
  // Earlier releases saved the game in `:local`, where a killed browser loses a minute of writes.
  live old_save = storage.slot("game", Game(0), on.outside_change: on.outside_change())

  // The old save only stands in until there's a move to save. Copying it as the page opens could
  // overwrite a newer game, since after a kill that takes a moment to come back.
  live slot =
    storage.slot("game", @old_save.value, area: :unsent, on.outside_change: on.outside_change())

  pub live value = @slot.value

  // Makes a move in the newest save, which this tab may not have heard of yet.
  pub fn change<E>(make_move: pure fn(edit Game) fails E) fails E { @slot.change(make_move) }

  // Otherwise, guesses that were erased would stay on the device.
  task remove_old_save {
    run while @old_save.found is not none and @slot.found is not none and not @slot.has_failed

    _ = Storage.set(:local, "game", none)
  }
}
