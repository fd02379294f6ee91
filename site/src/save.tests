// Opening a saved game: one that an earlier release left, one that's damaged, and one after a kill.
import json
import test_tabs { BrowserTab, TabStorageArea, css, open_blank_tab, open_tab }
import ./game { Guess }
import ./helpers { fifties, known_seed, played }
import ./player { expect_saved, save, saved_text }

with test_tabs

// A game with this many guesses. If they finish a set, the first is struck.
fn game_after(count: Int) -> Game { played(known_seed, fifties(count), struck: [0]) }

// Earlier releases saved the game here.
fn save_as_old(tab: BrowserTab, game: Game?) {
  tab.store(:local, "game", game.map(it => json.encode(it)))
}

fn old_text(tab: BrowserTab) -> Text? { tab.stored(:local, "game") }

fn open_old_save(game: Game?) -> BrowserTab {
  tab = open_blank_tab()
  save_as_old(tab, game)
  tab.visit("/")
  tab
}

// These are the formats from before there were steps back, and from before there were strikes.
test "a save without the newer fields opens, wherever it's kept" {
  (text, shown) = each(
    (`{"seed":7,"guesses":[50,50],"is_playing":true}`, "Chart 3 of 30"),
    (`{"seed":7,"guesses":[50,50],"is_playing":true,"steps_back":1}`, "Chart 2 of 30"),
  )

  tab = open_tab("/")
  tab.store(each(TabStorageArea.unsent, :local), "game", text)
  tab.reload()
  expect tab.is_visible(shown)
}

test "a game that an earlier release saved opens as it was, and opening it saves nothing" {
  game = game_after(each(5, 30, 35))
  tab = open_old_save(game)
  expect old_text(tab) == json.encode(game) and saved_text(tab) is none

  other = open_tab("/", browser: "other")
  save(other, game)
  expect tab.screen() == other.screen() and not tab.is_visible("Test my eyes")
}

test "the first move carries an old save over, in every tab, and leaves no copy of it" {
  first = open_old_save(game_after(5))
  second = open_tab("/")
  player.guess(first, 50)
  expect second.is_visible("Chart 7 of 30") and old_text(second) is none
  player.guess(second, 50)
  expect first.is_visible("Chart 8 of 30")
  expect_saved(first, game_after(7))
}

test "until its first move, a tab follows one that's still on an earlier release" {
  tab = open_old_save(game_after(5))
  tab.type("Your guess", "77")
  save_as_old(tab, game_after(6))
  expect tab.is_visible("Chart 7 of 30") and tab.value("Your guess") == ""
  player.guess(tab, 50)
  expect_saved(tab, game_after(7))
}

test "an old save is kept until a move has really been saved" {
  tab = open_old_save(game_after(5))
  tab.set_storage_full(true)
  player.guess(tab, 50)
  expect tab.is_visible("Chart 7 of 30") and old_text(tab) == json.encode(game_after(5))
  expect tab.is_visible("Your changes couldn't be saved on this device.")

  tab.set_storage_full(false)
  player.guess(tab, 50)
  expect_saved(tab, game_after(7))
  expect old_text(tab) is none
}

test "a game that comes back after a kill takes the place of the old save" {
  tab = open_old_save(game_after(30))
  save(tab, Game(0))
  expect tab.is_visible("Test my eyes") and old_text(tab) is none
}

test "a damaged save gives a fresh start" {
  tab = open_tab("/")
  area = each(TabStorageArea.unsent, :local)
  tab.store(area, "game", each("nonsense", `{"seed":7,"guesses":[500],"is_playing":true}`))
  tab.reload()
  tab.click("Test my eyes")
  expect tab.is_visible("Chart 1 of 30")
}

// Each presses the buttons that it needs if they're there, so any can follow any other.
type Move = play_on(Guess) | go_back | take_a_break | change_strike | start_over

fn make(tab: BrowserTab, move: Move) {
  is_in_quiz = tab.is_visible("Pause")
  match move {
    :play_on(percent) => if is_in_quiz {
      player.guess(tab, percent)
    } else {
      tab.click(css(".primary"))
    }
    :go_back => if is_in_quiz and tab.is_enabled("Back") { tab.click("Back") }
    :take_a_break => if is_in_quiz { tab.click("Pause") }
    :change_strike => if tab.count(css(".guess")) > 0 {
      tab.click(css(".guess[aria-label^='Aligned bars at 19%']"))
      tab.click(css("dialog > .row button:last-child"))
    }
    :start_over => {
      if is_in_quiz { tab.click("Pause") }
      if tab.is_visible("Start over") {
        tab.click("Start over")
        tab.click("Erase my guesses")
      }
    }
  }
}

type Saved = nothing | nearly_finished | finished

// At worst, a kill undoes every write to `:local`, and the tab's own storage goes with it.
test "whatever moves were made, a killed browser opens where it was" (
  moves: [Move; 4],
  at_first: Saved,
) {
  set_time_limit(120s)
  on_disk: Game? = match at_first {
    :nothing => none
    :nearly_finished => game_after(29)
    :finished => game_after(30)
  }

  tab = open_old_save(on_disk)
  for move in moves { make(tab, move) }
  left = tab.screen()
  tab.close()
  expect open_old_save(on_disk).screen() == left
}
