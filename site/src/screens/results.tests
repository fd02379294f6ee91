import test_tabs { css }
import ../player { finish_known_game, finish_zigzag, guess, play_set, start, text_of }

with test_tabs

test "more charts are scored along with the first, up to ninety" {
  tab = finish_known_game()
  tab.click("Sharpen it with 30 more charts")
  expect tab.is_disabled("Back")
  play_set(tab, (_, ratio) => ratio)
  expect text_of(tab, ".eyebrow") == "Which chart fools you? After 60 charts:"
  expect text_of(tab, ".error b") == "0.5 | 2.0 | 2.5 | 5.0 | 9.0"

  tab.click("Sharpen it with 30 more charts")
  play_set(tab, (_, ratio) => ratio)
  expect text_of(tab, ".error b") == "0.3 | 1.3 | 1.7 | 3.3 | 6.0"
  expect tab.count(css(".guess")) == 90 and tab.count(css(".curve circle")) == 18
  expect text_of(tab, "header button") == "Try my own numbers | Copy my ranking | Start over"
}

test "a half-played set changes nothing, gives nothing away, and can be carried on" {
  tab = finish_known_game()
  before = text_of(tab, "section")
  tab.click("Sharpen it with 30 more charts")
  for _ in 0..7 { guess(tab, 100) }
  tab.click("Pause")
  tab.reload()
  expect text_of(tab, "section") == before
  tab.click("Sharpen it with 23 more charts")
  expect tab.is_visible("Chart 8 of 30")
}

test "a set that's paused at its last chart has one more to offer" {
  tab = finish_zigzag()
  tab.click("Sharpen it with 30 more charts")
  for _ in 0..29 { guess(tab, 50) }
  tab.click("Pause")
  expect text_of(tab, ".eyebrow") == "Which chart fools you? After 30 charts:"
  tab.click("Sharpen it with 1 more chart")
  expect tab.is_visible("Chart 30 of 30") and text_of(tab, "form .primary") == "See my ranking"
}

test "the last chart's button leads to the ranking, which takes the focus" {
  tab = start()
  for _ in 0..29 { guess(tab, 50) }
  tab.type("Your guess", "50")
  tab.click("See my ranking")
  expect tab.is_focused(css("h1")) and text_of(tab, "h1") == "It’s too close to call."
}

test "the ranking can be copied" {
  tab = finish_known_game()
  tab.click("Copy my ranking")
  expect tab.is_visible("Copied, ready to paste.")
  expect tab.copied() == """
    Which chart fools me? My average miss in points, over 30 charts:
    1. Aligned bars: 1.0 ± 0.5 (clearly ahead of all the rest)
    =2. Stacked bars: 4.0 ± 0.9 (clearly ahead of shades and balloons)
    =2. Pie slices: 5.0 ± 0.9 (clearly ahead of shades and balloons)
    4. Shades: 10.0 ± 0.0 (clearly ahead of balloons)
    5. Balloons: 18.0 ± 3.4
    """
}

test "starting over asks first, and then deals other ratios" {
  tab = finish_known_game()
  ratios = text_of(tab, "tbody b")
  tab.click("Start over")
  tab.press("escape")
  expect text_of(tab, "h1") == "Balloons fool you most."

  tab.click("Start over")
  tab.click("Erase my guesses")
  tab.click("Test my eyes")
  play_set(tab, (_, ratio) => ratio)
  expect text_of(tab, "h1") == "Nothing fools you." and text_of(tab, "tbody b") != ratios
}
