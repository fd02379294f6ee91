import test_tabs { BrowserTab, css, open_tab }
import ../forms { Form }
import ../helpers { budget, lines_for }
import ../player {
  enter_numbers, finish_known_game, finish_too_high, finish_zigzag, guess, saved_text,
  start_known_game, text_of,
}
import ../ruler

with test_tabs

test "the screen opens from the welcome with an example, and leads back there" {
  tab = open_tab("/")
  tab.click("Try my own numbers")
  expect tab.is_focused(css("h1")) and tab.value("Your numbers").starts_with("Helium: $840\n")
  expect text_of(tab, "#problem") == "" and tab.count(css(".legend")) > 0
  tab.click("Back")
  expect text_of(tab, "h1") == "Which chart fools you?"
}

test "a bad line is refused by its number, with its reason and no charts" {
  (line, reason) = each(
    ("Food: -3", "A number can’t be negative."),
    ("Food: 1,20", "Commas can only group thousands, as in 1,200. Use a point for decimals."),
    ("Food: 0.1234", "A number can have at most three decimals."),
    ("Food: 1,000,000,000,000", "A number has to be below a trillion."),
    ("Food 3", "Put a colon or a tab between the name and the number."),
    (": 3", "The name is missing."),
    ("Rent: 3", "An earlier line has the same name."),
  )

  tab = open_tab("/")
  enter_numbers(tab, "Rent: 5\n\n{line}")
  expect text_of(tab, "#problem") == "Line 3: {reason}" and tab.count(css(".chart, .legend")) == 0
  expect tab.attribute("Your numbers", "aria-invalid") == "true"

  tab.type("Your numbers", "Rent: 5\n\nFood: 3")
  expect text_of(tab, "#problem") == "" and tab.count(css(".legend")) > 0
}

test "a name of more than 400 code points is too long, however few characters they make" {
  (name, is_charted) = each(
    ("e" + "\u{301}".repeat(399), true),
    ("e" + "\u{301}".repeat(400), false),
    ("e" + "\u{301}".repeat(16_000), false),
    ("👨‍👩‍👧‍👦".repeat(24), true),
  )

  tab = open_tab("/")
  enter_numbers(tab, "")
  tab.paste("Your numbers", "{name}: 5\nFood: 432")
  expect text_of(tab, "#problem")
    == if is_charted { "" } else { "Line 1: A name can have at most 24 characters." }
  expect tab.count(css(".chart")) == if is_charted { 5 } else { 0 }
}

test "too few values, too many and all zeros are refused" {
  (text, reason) = each(
    ("", "Give at least 2 values, each on its own line."),
    ("Rent: 5", "Give at least 2 values, each on its own line."),
    ("A:1\nB:2\nC:3\nD:4\nE:5\nF:6\nG:7\nH:8\nI:9", "Give at most 8 values. There are 9 here."),
    ("A: 0\nB: 0", "At least one number has to be above zero."),
  )

  tab = open_tab("/")
  enter_numbers(tab, text)
  expect text_of(tab, "#problem") == reason and tab.count(css(".chart, .legend")) == 0
}

test "a point that may group thousands is read as a decimal, with a warning that's announced" {
  tab = open_tab("/")
  enter_numbers(tab, "Rent: €1.200\nFood: €432")
  expect text_of(tab, ".card-aligned .percentage") == "<1% | 100%"
  expect text_of(tab, ".box [aria-live=polite]")
    == "Line 1: 1.200 is read as a decimal. For thousands, write 1,200."
  expect tab.attribute("Your numbers", "aria-invalid") != "true"

  tab.type("Your numbers", "A: 5\nB: 12.345\nC: 3.142")
  expect text_of(tab, ".box [aria-live=polite]")
    == "Line 2: 12.345 is read as a decimal. For thousands, write 12,345."

  for number in ["1,200", "1.2", "0.125", "1200.500", "1,200.500"] {
    tab.type("Your numbers", "Rent: {number}\nFood: 432")
    expect text_of(tab, ".box [aria-live=polite]") == "" and tab.count(css(".chart")) == 5
  }
}

test "the warning comes back after a reload, and goes once the number is written with a comma" {
  tab = open_tab("/")
  enter_numbers(tab, "\nRent\t£ 2.500\nFood\t2.5")
  tab.reload()
  expect text_of(tab, ".card-aligned .percentage") == "100% | 100%"
  expect text_of(tab, "#problem")
    == "Line 2: 2.500 is read as a decimal. For thousands, write 2,500."

  tab.type("Your numbers", "Rent: 2,500\nFood: 2.5")
  expect text_of(tab, "#problem") == ""
    and text_of(tab, ".card-aligned .percentage") == "100% | <1%"
}

test "text that's refused gets no warning about a point" {
  (text, reason) = each(
    ("Rent: €1.200", "Give at least 2 values, each on its own line."),
    ("Rent: €1.200\nFood: -3", "Line 2: A number can’t be negative."),
  )

  tab = open_tab("/")
  enter_numbers(tab, text)
  expect text_of(tab, ".box [aria-live=polite]") == reason
}

type Group = Int where 0 <= it <= 999
type Sign = bare | euros | spaced_pounds | percent

test "no number with points for its thousands is charted without a word about its line" (
  groups: [Group; 3],
  has_millions: Bool,
  sign: Sign,
  lines_above: [Bool; 3],
) {
  whole = 1000 * max(groups[0], 1) + groups[1]
  figures =
    (if has_millions { 1000 * whole + groups[2] } else { whole }).with_commas().replace(",", ".")
  number = match sign {
    :bare => figures
    :euros => "€{figures}"
    :spaced_pounds => "£ {figures}"
    :percent => "{figures}%"
  }

  above = List.filled_by(3, at => if lines_above[at] { "Item {at}: 0.125\n" } else { "\n" })
  tab = open_tab("/")
  enter_numbers(tab, "{above.join("")}Rent: {number}\nFood: 432")
  expect text_of(tab, ".box [aria-live=polite]").starts_with("Line 4: ")
  expect tab.count(css(".chart")) == if has_millions { 0 } else { 5 }
}

test "the text is kept through a reload and Start over, even if it's refused or empty" {
  text = each(budget, " Rent: 5\n\nFood 3\n", "")
  tab = finish_known_game()
  enter_numbers(tab, text)
  tab.reload()
  expect tab.value("Your numbers") == text

  tab.click("Back")
  tab.click("Start over")
  tab.click("Erase my guesses")
  tab.reload()
  tab.click("Try my own numbers")
  expect tab.value("Your numbers") == text
}

test "her numbers change nothing in a game, even one that's being played in another tab" {
  trying = open_tab("/")
  enter_numbers(trying, budget)
  playing = start_known_game()
  for at in 0..5 {
    (saved, shown) = (saved_text(playing), playing.screen())
    trying.type("Your numbers", "A: {at}\nB: 7")
    expect saved_text(playing) == saved and playing.screen() == shown
    guess(playing, 50)
    expect trying.value("Your numbers") == "A: {at}\nB: 7"
  }

  trying.click("Back")
  expect trying.is_visible("Chart 6 of 30")
}

test "two tabs share the text" {
  (first, second) = (open_tab("/"), open_tab("/"))
  enter_numbers(first, budget)
  second.click("Try my own numbers")
  expect second.value("Your numbers") == budget
  second.type("Your numbers", "A: 1\nB: 2")
  expect first.value("Your numbers") == "A: 1\nB: 2"
}

test "the screen follows her typing when nothing can be saved, and says so" {
  tab = open_tab("/")
  tab.set_storage_full(true)
  enter_numbers(tab, "A: 1\nB: 4")
  expect tab.texts(css(".percentage"))[..2] == ["25%", "100%"]
  expect tab.is_visible("Your changes couldn't be saved on this device.")
}

// These are the guesses of a player who's clearly best with aligned bars and worst with balloons.
const five_places = [
  [2, -2, 2, -2, 2, -2],
  [3, -3, 3, -5, 5, -5],
  [5, -5, 5, -7, 7, -7],
  [23, 25, 22, 19, 11, 4],
  [-8, -14, -15, -14, -9, -4],
]

const five_errors = "2.0 ± 0.0 | 4.0 ± 0.5 | 6.0 ± 0.5 | 10.7 ± 1.8 | 17.3 ± 3.4"
const use_aligned = "Use aligned bars rather than stacked bars, pie slices, shades or balloons."

fn gap(larger: Str, smaller: Str) -> Text {
  "The gap between {larger} and {smaller} is within your average miss."
}

fn gaps_in(tab: BrowserTab, form: Form) -> List<Text> { tab.texts(css(".card-{form.name} .gap")) }

fn pause_after_29(tab: BrowserTab) {
  for _ in 0..29 { guess(tab, 100) }
  tab.click("Pause")
}

fn expect_unranked_budget(tab: BrowserTab) {
  expect text_of(tab, "h2") == "Aligned bars | Stacked bars | Pie slices | Balloons | Shades"
  expect tab.texts(css(".percentage")).join(" ") + " " == "100% 36% 96% 34% <1% 0% ".repeat(5)
  expect tab.count(css(".chart")) == 5 and tab.count(css(".invitation")) == 1
  expect tab.count(css(".standing, .seen, .bend, .gap, .advice")) == 0
}

test "with no set finished, the forms are in their usual order, with an invitation to play" {
  is_paused = each(false, true)
  tab = open_tab("/")
  if is_paused {
    tab.click("Test my eyes")
    pause_after_29(tab)
  }

  enter_numbers(tab, budget)
  expect_unranked_budget(tab)
  tab.click(if is_paused { "Carry on" } else { "Test my eyes" })
  expect tab.is_visible(if is_paused { "Chart 30 of 30" } else { "Chart 1 of 30" })
}

test "with a ranking, the forms are in its order and seen through her eyes, whatever is half played" {
  tab = finish_too_high(five_places)
  if each(false, true) {
    tab.click("Sharpen it with 30 more charts")
    pause_after_29(tab)
  }

  enter_numbers(tab, budget)
  expect text_of(tab, ".advice:first-child") == use_aligned and tab.count(css(".invitation")) == 0
  expect text_of(tab, "h2") == "Aligned bars | Stacked bars | Pie slices | Shades | Balloons"
  expect text_of(tab, ".place") == "1 | 2 | 3 | 4 | 5" and text_of(tab, ".error") == five_errors
  expect gaps_in(tab, :aligned) == [] and gaps_in(tab, :stacked) == [gap("Rent", "Wages")]
  for form in [Form.slices, Form.shades, Form.balloons] {
    expect gaps_in(tab, form) == [gap("Rent", "Wages"), gap("Food", "Travel")]
  }

  for form in Form.all {
    drawn = ".card-{form.name} .drawn"
    expect text_of(tab, "{drawn} .percentage") == "100% | 36% | 96% | 34% | <1% | 0%"
    expect ruler.percentages(ruler.own_sizes(tab, "{drawn} .form-{form.name}"))
      == [100, 36, 96, 34, 0, 0]
  }

  for (form, labels, sizes) in [
    (Form.shades, "100% | 22% | 94% | 20% | <1% | 0%", [100, 22, 94, 20, 0, 0]),
    (Form.balloons, "100% | 60% | 98% | 58% | 5% | 0%", [100, 60, 98, 58, 5, 0]),
  ] {
    seen = ".card-{form.name} .seen"
    expect text_of(tab, "{seen} .percentage") == labels
    expect ruler.percentages(ruler.own_sizes(tab, "{seen} .form-{form.name}")) == sizes
  }

  expect tab.count(css(".seen")) == 2
  expect tab.texts(css(".bend")) == [
    "You have no steady bend with aligned bars, so they aren’t redrawn.",
    "You have no steady bend with stacked bars, so they aren’t redrawn.",
    "You have no steady bend with pie slices, so they aren’t redrawn.",
    "You have a steady bend with shades, so the redrawing raises each share of the largest to the power 1.50.",
    "You have a steady bend with balloons, so the redrawing raises each share of the largest to the power 0.50.",
  ]
}

test "the example that the box starts with gets its percentages, fine gaps and advice" {
  tab = finish_zigzag()
  tab.click("Try my own numbers")
  for form in Form.all {
    expect text_of(tab, ".card-{form.name} .name") == "Helium | Rubber | Permit | String | Cake"
    expect text_of(tab, ".card-{form.name} .percentage") == "100% | 63% | 60% | 15% | 7%"
  }

  expect gaps_in(tab, :aligned) == [] and gaps_in(tab, :stacked) == []
  for form in [Form.slices, Form.balloons, Form.shades] {
    expect gaps_in(tab, form) == [gap("Rubber", "Permit")]
  }

  expect text_of(tab, ".advice")
    == "Use aligned bars rather than stacked bars, pie slices, balloons or shades."
}

test "any form can be redrawn, and the largest value keeps its size, unless it's a slice" {
  tab = finish_too_high([five_places[3]; 5])
  enter_numbers(tab, "A: 25\nB: 100\nC: 4")
  for form in Form.all {
    drawn = ruler.own_sizes(tab, ".drawn .form-{form.name}")
    seen = ruler.own_sizes(tab, ".seen .form-{form.name}")
    expect ruler.percentages(drawn) == [25, 100, 4] and ruler.percentages(seen) == [50, 100, 20]
    expect form == :slices or seen[1] == drawn[1]
  }
}

test "a player who made no error has no bend to draw" {
  tab = finish_too_high([[0; 6]; 5])
  enter_numbers(tab, budget)
  expect tab.count(css(".seen, .gap")) == 0
  expect text_of(tab, ".bend").count("no steady bend") == 5
}

test "multiplying her numbers by one factor changes nothing below the box" {
  tab = finish_too_high(five_places)
  enter_numbers(tab, budget)
  (words, drawings) = (text_of(tab, ".charts"), all_sizes(tab))
  tab.type(
    "Your numbers",
    each(
      "Rent: 2.4\nFood: 0.864\nWages: 2.304\nTravel: 0.817\nStamps: 0.006\nFines: 0",
      "Rent: 840,000,000,000\nFood: 302,400,000,000\nWages: 806,400,000,000\nTravel: 285,950,000,000\nStamps: 2,100,000,000\nFines: 0",
    ),
  )

  expect text_of(tab, ".charts") == words and all_sizes(tab) == drawings
}

fn all_sizes(tab: BrowserTab) -> List<F64> {
  charts = Form.all.map(form => ".drawn .form-{form.name}")
    + [".seen .form-shades", ".seen .form-balloons"]
  charts.flat_map(chart => ruler.own_sizes(tab, chart))
}

test "a gap of exactly the error is fine, and one that only shows the same percentage isn't" {
  tab = finish_too_high(five_places)
  enter_numbers(tab, "C: 98\nA: 100\nB: 98")
  for form in Form.all { expect gaps_in(tab, form) == [gap("A", "C")] }
  expect text_of(tab, ".advice") == "{use_aligned} Print the figures too."

  tab.type("Your numbers", "C: 97.999\nA: 100\nB: 97.999")
  expect text_of(tab, ".card-aligned .percentage") == "98% | 100% | 98%"
  expect gaps_in(tab, :aligned) == [] and gaps_in(tab, :stacked) == [gap("A", "C")]
  expect text_of(tab, ".advice") == use_aligned
}

test "when all five share a place, the advice passes over a form that's clearly ahead of none" {
  tab = finish_too_high([
    [12, 0, 0, 0, 0, 0],
    [3, -3, 3, -3, 3, -3],
    [3, -3, 3, -5, 5, -4],
    [5, -5, 5, -7, 7, -7],
    [60, 0, 0, 0, 0, 0],
  ])

  enter_numbers(tab, "A: 100\nB: 97")
  expect text_of(tab, ".error") == "2.0 ± 2.0 | 3.0 ± 0.0 | 3.8 ± 0.5 | 6.0 ± 0.5 | 10.0 ± 10.0"
  expect tab.texts(css(".place")) == List.filled(5, "=1")
  expect text_of(tab, ".advice") == "Use stacked bars rather than balloons. Print the figures too."
}

test "when it's too close to call, the advice favors no form" {
  uneven = [2, 2, 2, 4, 4, 4]
  tab = finish_too_high([[2; 6], uneven, uneven, uneven, [30, 0, 0, 0, 0, 0]])
  enter_numbers(tab, budget)
  expect text_of(tab, ".advice") == "Your ranking favors no form."
  tab.type("Your numbers", "A: 100\nB: 98")
  expect text_of(tab, ".advice") == "Your ranking favors no form. Print the figures too."
}

test "trying numbers leaves the ranking as it was, and Start over leaves the numbers" {
  tab = finish_too_high(five_places)
  results = tab.screen()
  enter_numbers(tab, budget)
  tab.reload()
  tab.click("Back")
  expect text_of(tab, ".error") == five_errors and tab.screen() == results

  tab.click("Start over")
  tab.click("Erase my guesses")
  tab.click("Try my own numbers")
  expect tab.value("Your numbers") == budget
  expect_unranked_budget(tab)
}

test "the screen follows a game that another tab finishes or erases" {
  trying = open_tab("/")
  enter_numbers(trying, budget)
  playing = finish_too_high(five_places)
  expect text_of(trying, ".advice") == use_aligned
  playing.click("Start over")
  playing.click("Erase my guesses")
  expect_unranked_budget(trying)
}

test "on a small phone it opens at its top, and long names fit in the redrawings and the gaps" {
  set_time_limit(120s)
  tab = finish_too_high(five_places)
  tab.resize(320, 480)
  tab.scroll_by(css("html"), 0.0, each(70.0, 300.0))
  tab.click("Try my own numbers")
  expect tab.bounding_box("Back").y >= 0.0

  close_values = lines_for([100, 99, 98, 97, 96, 95, 94, 93])
  tab.type("Your numbers", close_values.replace("Item ", "W".repeat(23)))
  expect gaps_in(tab, :balloons).size == 7 and not tab.overflows_horizontally(css("html"))
  for form in Form.all {
    expect not tab.overflows_horizontally(css(".card-{form.name}"))
  }
}
