import test_tabs { BrowserTab, open_tab }
import ./player { start, text_of }

with test_tabs

const already_gone = "That game is already gone, so nothing was erased."

fn guess_and_pause(tab: BrowserTab, count: Int) {
  for _ in 0..count { player.guess(tab, 50) }
  tab.click("Pause")
}

fn ask_after_five_guesses() -> BrowserTab {
  tab = start()
  guess_and_pause(tab, 5)
  tab.click("Start over")
  tab
}

test "a question that was left open doesn't erase a game that was started since" {
  first = ask_after_five_guesses()
  second = open_tab("/")
  second.click("Start over")
  second.click("Erase my guesses")
  second.click("Test my eyes")
  guess_and_pause(second, 12)

  first.click("Erase my guesses")
  expect text_of(second, ".row .muted") == "12 of 30 answered"
  expect first.is_visible("12 of 30 answered") and first.is_visible(already_gone)
  for tab in [first, second] {
    tab.reload()
    expect tab.is_visible("12 of 30 answered")
  }
}

test "a question that was left open erases its own game, though that has gained guesses" {
  first = ask_after_five_guesses()
  second = open_tab("/")
  second.click("Carry on")
  guess_and_pause(second, 3)
  expect second.is_visible("8 of 30 answered")

  first.click("Erase my guesses")
  expect first.is_visible("Test my eyes") and second.is_visible("Test my eyes")
  expect not first.is_visible(already_gone)
}
