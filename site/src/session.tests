import json
import test_tabs { BrowserTab, css, open_blank_tab, open_tab }
import ./game { Guess }
import ./player { start }

with test_tabs

const already_gone = "That game is already gone, so nothing was erased."

fn guess_and_pause(tab: BrowserTab, count: Int) {
  for _ in 0..count { player.guess(tab, 50) }
  tab.click("Pause")
}

fn start_another_game(tab: BrowserTab) {
  tab.click("Start over")
  tab.click("Erase my guesses")
  tab.click("Test my eyes")
}

fn ask_after_five_guesses() -> BrowserTab {
  tab = start()
  guess_and_pause(tab, 5)
  tab.click("Start over")
  tab
}

test "a question that was left open doesn't erase a game that was started since" {
  first = ask_after_five_guesses()
  second = open_tab("/")
  start_another_game(second)
  guess_and_pause(second, 12)

  first.click("Erase my guesses")
  expect second.is_visible("12 of 30 answered")
  expect first.is_visible("12 of 30 answered") and first.is_visible(already_gone)
  for tab in [first, second] {
    tab.reload()
    expect tab.is_visible("12 of 30 answered")
  }
}

test "a question that was left open erases its own game, though that has gained guesses" {
  first = ask_after_five_guesses()
  second = open_tab("/")
  second.click("Carry on")
  guess_and_pause(second, 3)
  expect second.is_visible("8 of 30 answered")

  first.click("Erase my guesses")
  expect first.is_visible("Test my eyes") and second.is_visible("Test my eyes")
  expect not first.is_visible(already_gone)
}

test "a tab that missed the new game shows it, and can then erase it by asking again" {
  tab = ask_after_five_guesses()
  other_game = `{"seed":1,"guesses":[50,50],"is_playing":false}`
  tab.store(:unsent, "game", other_game, is_heard: false)
  tab.click("Erase my guesses")
  expect tab.stored(:unsent, "game") == other_game
  expect tab.is_visible(already_gone) and tab.is_visible("2 of 30 answered")

  tab.click("Start over")
  tab.click("Erase my guesses")
  expect tab.is_visible("Test my eyes")
}

test "a game that couldn't be saved can still be erased" {
  tab = start()
  tab.set_storage_full(true)
  guess_and_pause(tab, 2)
  tab.click("Start over")
  tab.click("Erase my guesses")
  expect tab.is_visible("Test my eyes") and not tab.is_visible(already_gone)
}

// Once a save has failed, the slot keeps its own copy and doesn't take another tab's.
test "a tab whose save failed erases only its own copy, if another tab has saved since" {
  first = start()
  player.guess(first, 50)
  first.set_storage_full(true)
  guess_and_pause(first, 4)
  first.click("Start over")
  first.set_storage_full(false)
  second = open_tab("/")
  if each(false, true) {
    second.click("Pause")
    start_another_game(second)
  }

  guess_and_pause(second, 2)
  left = second.stored(:unsent, "game")

  first.click("Erase my guesses")
  expect second.stored(:unsent, "game") == left and second.is_visible("Carry on")
  expect first.is_visible("Test my eyes")
  expect first.is_visible("Your changes couldn't be saved on this device.")
}

// What another tab, or the browser, may do to the save while the question is open.
type Meanwhile = send(Guess) | back | pause | erase | start_another | clear_storage

// The model knows a game by whether it was ever erased or replaced, and not by anything that's in
// it. Zero is also the seed of an erased game. A tab that's frozen doesn't hear of the changes.
test "whatever happens meanwhile, accepting erases the game that was asked about, and no other" (
  moves: [Meanwhile; 4],
  is_seed_zero: Bool,
  is_on_results: Bool,
  is_heard: Bool,
) {
  set_time_limit(120s)
  var game = Game(if is_seed_zero { 0 } else { 7 }), is_same_game = true
  for _ in 0..if is_on_results { 30 } else { 1 } { send(edit game, 50) }
  game.pause()
  tab = open_tab("/")
  tab.store(:unsent, "game", json.encode(game))
  tab.click("Start over")

  var left: Text? = none
  for at, move in moves {
    match move {
      :send(percent) => {
        // As on the page, a game that's begun after an erasing gets new charts.
        if game == Game(0) { game = Game(u32(100 + at)) }
        send(edit game, percent)
      }
      :back => game.go_back()
      :pause => game.pause()
      :erase | :clear_storage => game = Game(0)
      :start_another => game = Game(u32(100 + at))
    }

    if move is :erase | :start_another | :clear_storage { is_same_game = false }
    left = if move is :clear_storage { none } else { json.encode(game) }
  }

  tab.store(:unsent, "game", left, is_heard: is_heard)
  tab.click("Erase my guesses")
  expect tab.stored(:unsent, "game") == if is_same_game { json.encode(Game(0)) } else { left }
  expect tab.is_visible(already_gone) == not is_same_game
}

fn send(edit game: Game, percent: Guess) {
  game.play()
  game.answer(game.asking() else panic("the game is over"), percent)
}

// A game with this many guesses of 50. If they finish a set, the first is struck.
fn saved_game(count: Int) -> Text {
  var game = Game(7)
  for _ in 0..count { send(edit game, 50) }
  game.strike(0)
  json.encode(game)
}

// Each presses the buttons that it needs if they're there, so any can follow any other.
type Move = play_on(Guess) | go_back | take_a_break | change_strike | start_over

fn make(tab: BrowserTab, move: Move) {
  is_in_quiz = tab.is_visible("Pause")
  match move {
    :play_on(percent) => if is_in_quiz {
      player.guess(tab, percent)
    } else {
      tab.click(css(".primary"))
    }
    :go_back => if is_in_quiz and tab.is_enabled("Back") { tab.click("Back") }
    :take_a_break => if is_in_quiz { tab.click("Pause") }
    :change_strike => if tab.count(css(".guess")) > 0 {
      tab.click(css(".guess[aria-label^='Aligned bars at 19%']"))
      tab.click(css("dialog > .row button:last-child"))
    }
    :start_over => {
      if is_in_quiz { tab.click("Pause") }
      if tab.is_visible("Start over") {
        tab.click("Start over")
        tab.click("Erase my guesses")
      }
    }
  }
}

type Saved = nothing | nearly_finished | finished

// At worst, a kill undoes every write to `:local`, and the tab's own storage goes with it.
test "whatever moves were made, a killed browser opens where it was" (
  moves: [Move; 4],
  at_first: Saved,
) {
  set_time_limit(120s)
  on_disk: Text? = match at_first {
    :nothing => none
    :nearly_finished => saved_game(29)
    :finished => saved_game(30)
  }

  tab = open_blank_tab()
  tab.store(:local, "game", on_disk)
  tab.visit("/")
  for move in moves { make(tab, move) }
  left = tab.screen()
  tab.close()

  reopened = open_blank_tab()
  reopened.store(:local, "game", on_disk)
  reopened.visit("/")
  expect reopened.screen() == left
}

fn open_old_save(text: Str) -> BrowserTab {
  tab = open_blank_tab()
  tab.store(:local, "game", text)
  tab.visit("/")
  tab
}

test "a game that an earlier release saved opens as it was, and opening it saves nothing" {
  text = saved_game(each(5, 30, 35))
  tab = open_old_save(text)
  expect tab.stored(:local, "game") == text and tab.stored(:unsent, "game") is none

  other = open_tab("/", browser: "other")
  other.store(:unsent, "game", text)
  expect tab.screen() == other.screen() and not tab.is_visible("Test my eyes")
}

test "the first move carries an old save over, in every tab, and leaves no copy of it" {
  first = open_old_save(saved_game(5))
  second = open_tab("/")
  player.guess(first, 50)
  expect second.is_visible("Chart 7 of 30") and second.stored(:local, "game") is none
  player.guess(second, 50)
  expect first.is_visible("Chart 8 of 30") and first.stored(:unsent, "game") == saved_game(7)
}

test "until its first move, a tab follows one that's still on an earlier release" {
  tab = open_old_save(saved_game(5))
  tab.type("Your guess", "77")
  tab.store(:local, "game", saved_game(6))
  expect tab.is_visible("Chart 7 of 30") and tab.value("Your guess") == ""
  player.guess(tab, 50)
  expect tab.stored(:unsent, "game") == saved_game(7)
}

test "an old save is kept until a move has really been saved" {
  tab = open_old_save(saved_game(5))
  tab.set_storage_full(true)
  player.guess(tab, 50)
  expect tab.is_visible("Chart 7 of 30") and tab.stored(:local, "game") == saved_game(5)
  expect tab.is_visible("Your changes couldn't be saved on this device.")

  tab.set_storage_full(false)
  player.guess(tab, 50)
  expect tab.stored(:unsent, "game") == saved_game(7) and tab.stored(:local, "game") is none
}

test "a game that comes back after a kill takes the place of the old save" {
  tab = open_old_save(saved_game(30))
  tab.store(:unsent, "game", json.encode(Game(0)))
  expect tab.is_visible("Test my eyes") and tab.stored(:local, "game") is none
}
