import test_tabs { css, role }
import ../player { finish_known_game, text_of }
import ../ruler

with test_tabs

test "each guess is listed under its form and ratio, with its miss" {
  tab = finish_known_game()
  expect text_of(tab, "thead th")
    == "Truth | Aligned bars | Stacked bars | Pie slices | Balloons | Shades"
  expect text_of(tab, "tbody b") == "19% | 37% | 38% | 54% | 79% | 87%"
  guesses = tab.texts(css(".guess"))
  expect guesses.size == 30
  expect guesses[..5].join(" | ") == "21 +2 | 13 −6 | 16 −3 | 44 +25 | 9 −10"
  expect guesses[25..].join(" | ") == "87 exact | 85 −2 | 94 +7 | 93 +6 | 77 −10"
  expect tab.texts(css(".guess.low")) == guesses.filter(guess => guess.contains("−"))
}

// The game's first chart has the amounts 510, 190, 710, 700, 420 and 1000.
test "a guess opens the chart that it was made from" {
  tab = finish_known_game()
  tab.click("Aligned bars at 19%: you guessed 21%")
  expect text_of(tab, "dialog p")
    == "Odile’s books have 190 for Rabbits and 1000 for Snakes, which makes 19%. You guessed 21%."
  expect ruler.percentages(ruler.sizes(tab, "dialog .chart", ".mark")) == [51, 19, 71, 70, 42, 100]
  tab.click("Close")
  expect tab.count(role(:dialog)) == 0

  tab.click("Shades at 54%: you guessed 44%")
  expect ruler.form_of(tab, "dialog .chart") == "shades"
  expect ruler.marked_ratio(tab, "dialog .chart") == 54
  tab.press("escape")
  expect tab.count(role(:dialog)) == 0
}
