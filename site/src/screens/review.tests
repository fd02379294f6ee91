import test_tabs { BrowserTab, css, role }
import ../forms { Form }
import ../player { finish_known_game, guess, play_set, start_known_game, text_of }
import ../ruler

with test_tabs

test "each guess is listed under its form and ratio, with its miss" {
  tab = finish_known_game()
  expect text_of(tab, "thead th")
    == "Truth | Aligned bars | Stacked bars | Pie slices | Balloons | Shades"
  expect text_of(tab, "tbody b") == "19% | 37% | 38% | 54% | 79% | 87%"
  guesses = tab.texts(css(".guess"))
  expect guesses.size == 30
  expect guesses[..5].join(" | ") == "21 +2 | 13 −6 | 16 −3 | 44 +25 | 9 −10"
  expect guesses[25..].join(" | ") == "87 exact | 85 −2 | 94 +7 | 93 +6 | 77 −10"
  expect tab.texts(css(".guess.low")) == guesses.filter(guess => guess.contains("−"))
}

// The game's first chart has the amounts 510, 190, 710, 700, 420 and 1000.
test "a guess opens the chart that it was made from" {
  tab = finish_known_game()
  tab.click("Aligned bars at 19%: you guessed 21%")
  expect text_of(tab, "dialog p")
    == "Odile’s books have 190 for Rabbits and 1000 for Snakes, which makes 19%. You guessed 21%."
  expect ruler.percentages(ruler.sizes(tab, "dialog .chart", ".mark")) == [51, 19, 71, 70, 42, 100]
  tab.click("Close")
  expect tab.count(role(:dialog)) == 0

  tab.click("Shades at 54%: you guessed 44%")
  expect ruler.form_of(tab, "dialog .chart") == :shades
  expect ruler.marked_ratio(tab, "dialog .chart") == 54
  tab.press("escape")
  expect tab.count(role(:dialog)) == 0
}

// A chart's form and topic, and its amounts as they're drawn.
fn drawing(tab: BrowserTab, chart: Str) -> (Text, List<Int>) {
  classes = tab.attribute(css(chart), "class") else panic("there's no chart")
  (classes.words().list().sorted().join(" "), ruler.percentages(ruler.sizes(tab, chart, ".mark")))
}

test "the results show the very charts that were asked, in a later set too" {
  set_time_limit(120s)
  tab = start_known_game()
  play_set(tab, (_, _) => 100)
  tab.click("Sharpen it with 30 more charts")
  var asked = Map<(Form, Int), (Text, List<Int>)>()
  for _ in 0..30 {
    asked[(ruler.form_of(tab, ".chart"), ruler.marked_ratio(tab, ".chart"))] =
      drawing(tab, ".chart")
    guess(tab, 100)
  }

  expect asked.size == 30
  for (form, ratio), chart in asked {
    tab.click("{form.title} at {ratio}%: you guessed 100%")
    expect drawing(tab, "dialog .chart") == chart
    expect text_of(tab, "dialog .tag.smaller") == "{ratio}%"
    tab.click("Close")
  }

  // Always guessing 100 makes the smallest ratio the example, and that's the second set's 14%.
  for form in Form.all {
    tab.click(role(:tab, form.title))
    expect asked.get((form, 14)) == drawing(tab, ".drawn .chart")
  }
}
