// Start over, which has to erase the game that it asked about and no other.
import json
import test_tabs { BrowserTab, open_tab }
import ./game { Guess }
import ./helpers { fifties, known_seed, played, send }
import ./player { open_game, save_text, saved_text, start }

with test_tabs

const already_gone = "That game is already gone, so nothing was erased."

fn guess_and_pause(tab: BrowserTab, count: Int) {
  for _ in 0..count { player.guess(tab, 50) }
  tab.click("Pause")
}

fn start_another_game(tab: BrowserTab) {
  tab.click("Start over")
  tab.click("Erase my guesses")
  tab.click("Test my eyes")
}

fn ask_after_five_guesses() -> BrowserTab {
  tab = start()
  guess_and_pause(tab, 5)
  tab.click("Start over")
  tab
}

test "a question that was left open doesn't erase a game that was started since" {
  first = ask_after_five_guesses()
  second = open_tab("/")
  start_another_game(second)
  guess_and_pause(second, 12)

  first.click("Erase my guesses")
  expect second.is_visible("12 of 30 answered")
  expect first.is_visible("12 of 30 answered") and first.is_visible(already_gone)
  for tab in [first, second] {
    tab.reload()
    expect tab.is_visible("12 of 30 answered")
  }
}

test "a question that was left open erases its own game, though that has gained guesses" {
  first = ask_after_five_guesses()
  second = open_tab("/")
  second.click("Carry on")
  guess_and_pause(second, 3)
  expect second.is_visible("8 of 30 answered")

  first.click("Erase my guesses")
  expect first.is_visible("Test my eyes") and second.is_visible("Test my eyes")
  expect not first.is_visible(already_gone)
}

test "a tab that missed the new game shows it, and can then erase it by asking again" {
  tab = ask_after_five_guesses()

  // This leaves out the newer fields, so that saving the same game again would change its text.
  other_game = `{"seed":1,"guesses":[50,50],"is_playing":false}`
  save_text(tab, other_game, is_heard: false)
  tab.click("Erase my guesses")
  expect saved_text(tab) == other_game
  expect tab.is_visible(already_gone) and tab.is_visible("2 of 30 answered")

  tab.click("Start over")
  tab.click("Erase my guesses")
  expect tab.is_visible("Test my eyes")
}

test "a game that couldn't be saved can still be erased" {
  tab = start()
  tab.set_storage_full(true)
  guess_and_pause(tab, 2)
  tab.click("Start over")
  tab.click("Erase my guesses")
  expect tab.is_visible("Test my eyes") and not tab.is_visible(already_gone)
}

// Once a save has failed, the slot keeps its own copy and doesn't take another tab's.
test "a tab whose save failed erases only its own copy, if another tab has saved since" {
  first = start()
  player.guess(first, 50)
  first.set_storage_full(true)
  guess_and_pause(first, 4)
  first.click("Start over")
  first.set_storage_full(false)
  second = open_tab("/")
  if each(false, true) {
    second.click("Pause")
    start_another_game(second)
  }

  guess_and_pause(second, 2)
  left = saved_text(second)

  first.click("Erase my guesses")
  expect saved_text(second) == left and second.is_visible("Carry on")
  expect first.is_visible("Test my eyes")
  expect first.is_visible("Your changes couldn't be saved on this device.")
}

// What another tab, or the browser, may do to the save while the question is open.
type Meanwhile = send(Guess) | back | pause | erase | start_another | clear_storage

// The model knows a game by whether it was ever erased or replaced, and not by anything that's in
// it. Zero is also the seed of an erased game. A tab that's frozen doesn't hear of the changes.
test "whatever happens meanwhile, accepting erases the game that was asked about, and no other" (
  moves: [Meanwhile; 4],
  is_seed_zero: Bool,
  is_on_results: Bool,
  is_heard: Bool,
) {
  set_time_limit(120s)
  var game = played(if is_seed_zero { 0 } else { 7 }, fifties(if is_on_results { 30 } else { 1 }))
  var is_same_game = true
  game.pause()
  tab = open_game(game)
  tab.click("Start over")

  var left: Text? = none
  for at, move in moves {
    match move {
      :send(percent) => {
        // As on the page, a game that's begun after an erasing gets new charts.
        if game == Game(0) { game = Game(u32(100 + at)) }
        send(edit game, percent)
      }
      :back => game.go_back()
      :pause => game.pause()
      :erase | :clear_storage => game = Game(0)
      :start_another => game = Game(u32(100 + at))
    }

    if move is :erase | :start_another | :clear_storage { is_same_game = false }
    left = if move is :clear_storage { none } else { json.encode(game) }
  }

  save_text(tab, left, is_heard: is_heard)
  tab.click("Erase my guesses")
  expect saved_text(tab) == if is_same_game { json.encode(Game(0)) } else { left }
  expect tab.is_visible(already_gone) == not is_same_game
}
