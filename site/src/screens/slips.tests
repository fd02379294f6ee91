// Striking out a slip, which reaches every part of the results.
import test_tabs { BrowserTab, css, open_tab, role }
import ../forms { Form }
import ../game { Game }
import ../helpers { fifties, known_seed, played }
import ../player {
  count_again, enter_numbers, expect_saved, finish_zigzag, finish_zigzag_but, finish_too_high,
  guess, open_game, play_set, save, strike, text_of,
}
import ../ruler

with test_tabs

const the_slip = "Aligned bars at 77%: you guessed 7%"
const the_three = "Pie slices at 30%: you guessed 3%"
const shades_at_45 = "Shades at 45%: you guessed 57%"
const one_struck = "1 guess struck out as a slip."
const at_most_two = "You can strike out at most two guesses."

fn finish_with_the_slip() -> BrowserTab { finish_zigzag_but([(:aligned, 77, 7)]) }

fn copy_of(tab: BrowserTab) -> Text {
  tab.click("Copy my ranking")
  tab.copied() else panic("nothing was copied")
}

// The ranking that the zigzag game has with no slips.
fn expect_zigzag_ranking(tab: BrowserTab) {
  expect text_of(tab, "h1") == "Shades fool you most."
  expect text_of(tab, "li h3") == "Aligned bars | Stacked bars | Pie slices | Balloons | Shades"
  expect text_of(tab, ".place") == "1 | 2 | 3 | 4 | 5"
  expect text_of(tab, ".error") == "2.0 ± 0.0 | 4.0 ± 0.0 | 6.0 ± 0.0 | 9.0 ± 0.0 | 12.0 ± 0.0"
}

test "a struck slip stays in the table, and counts for nothing in the ranking or its copy" {
  tab = finish_with_the_slip()
  expect text_of(tab, "h1") == "You read stacked bars better than shades."
  expect tab.texts(css(".place")) == List.filled(5, "=1")
  expect text_of(tab, "li:last-child :is(h3, .error)") == "Aligned bars | 13.3 ± 11.4"
  expect tab.count(css(".slips, .struck")) == 0
  guesses = tab.texts(css(".guess"))

  strike(tab, the_slip)
  expect tab.count(role(:dialog)) == 0 and tab.is_focused("{the_slip}, struck out")
  expect_zigzag_ranking(tab)
  expect tab.texts(css(".guess")) == guesses and text_of(tab, ".struck") == "7 −70"
  expect text_of(tab, "header .slips") == one_struck
  expect text_of(tab, ".eyebrow") == "Which chart fools you? After 30 charts:"
  expect copy_of(tab) == """
    Which chart fools me? My average miss in points, over 25 charts:
    1. Aligned bars: 2.0 ± 0.0 (clearly ahead of all the rest)
    2. Stacked bars: 4.0 ± 0.0 (clearly ahead of pie slices, balloons and shades)
    3. Pie slices: 6.0 ± 0.0 (clearly ahead of balloons and shades)
    4. Balloons: 9.0 ± 0.0 (clearly ahead of shades)
    5. Shades: 12.0 ± 0.0
    1 guess struck out as a slip.
    """
}

test "a strike lasts through a reload, and counting it again gives back the results as they were" {
  tab = finish_with_the_slip()
  (results, copied) = (text_of(tab, "main"), copy_of(tab))
  strike(tab, the_slip)
  struck_results = text_of(tab, "main")
  tab.reload()
  expect text_of(tab, "main") == struck_results and struck_results.contains("slip")

  count_again(tab, the_slip)
  expect tab.count(role(:dialog)) == 0 and tab.count(css(".struck")) == 0
  expect text_of(tab, "main") == results and copy_of(tab) == copied
  expect not results.contains("slip") and not copied.contains("slip")
}

// Every form is guessed as 15, 32, 65, 75, 79 and 93.
fn finish_alike() -> BrowserTab { finish_too_high([[2, 2, 20, 20, 2, 2]; 5]) }

fn expect_all_five_have(tab: BrowserTab, figures: Str) {
  expect tab.texts(css(".error")) == List.filled(5, Text(figures))
  expect tab.texts(css(".place")) == List.filled(5, "=1")
  expect text_of(tab, "h1") == "It’s too close to call."
}

test "strikes leave their ratios out of all five forms, so forms that were read alike stay level" {
  tab = finish_alike()
  expect_all_five_have(tab, "8.0 ± 3.8")
  strike(tab, "Shades at 55%: you guessed 75%")
  strike(tab, "Shades at 45%: you guessed 65%")
  expect_all_five_have(tab, "2.0 ± 0.0")
  expect tab.is_visible("2 guesses struck out as slips.")
  expect tab.is_visible("The charts at 45% and 55% are left out of all five forms.")
  expect text_of(tab, ".struck") == "65 +20 | 75 +20"
  for form in Form.all {
    tab.click(role(:tab, form.title))
    expect tab.count(css(".curve circle")) == 4
  }

  copied = copy_of(tab)
  expect copied.contains("over 20 charts:")
  expect copied.ends_with("2.0 ± 0.0\n2 guesses struck out as slips.")
  enter_numbers(tab, "A: 100\nB: 97")
  expect text_of(tab, ".advice") == "Your ranking favors no form."
}

test "two strikes at one ratio are two strikes, and it's left out until both are counted again" {
  (shades, bars) = ("Shades at 45%: you guessed 65%", "Aligned bars at 45%: you guessed 65%")
  left_out = "The charts at 45% are left out of all five forms."
  tab = finish_alike()
  strike(tab, shades)
  strike(tab, bars)
  expect_all_five_have(tab, "5.6 ± 3.6")
  expect tab.is_visible("2 guesses struck out as slips.") and tab.is_visible(left_out)
  expect copy_of(tab).contains("over 25 charts:")
  tab.click("Balloons at 45%: you guessed 65%")
  expect tab.is_visible(at_most_two) and text_of(tab, "dialog > .row button") == "Close"
  tab.click("Close")

  count_again(tab, shades)
  expect_all_five_have(tab, "5.6 ± 3.6")
  expect tab.is_visible(one_struck) and tab.is_visible(left_out)

  count_again(tab, bars)
  expect_all_five_have(tab, "8.0 ± 3.8")
  expect not tab.screen().contains("slip") and not tab.screen().contains("left out")
}

test "a strike in one form takes a good guess from another, whose own slip then weighs more" {
  tab = finish_zigzag_but([(:aligned, 77, 7), (:slices, 30, 3)])
  strike(tab, the_slip)
  expect text_of(tab, "li h3") == "Aligned bars | Stacked bars | Balloons | Pie slices | Shades"
  expect text_of(tab, ".error") == "2.0 ± 0.0 | 4.0 ± 0.0 | 9.0 ± 0.0 | 10.2 ± 4.2 | 12.0 ± 0.0"
  expect text_of(tab, "h1") == "You read aligned bars best."
}

fn own_numbers_screen(tab: BrowserTab) -> Text {
  enter_numbers(tab, "A: 100\nB: 97")
  text_of(tab, "main")
}

test "a struck guess counts for nothing in her own numbers, whatever it was" {
  tab = finish_with_the_slip()
  enter_numbers(tab, "A: 100\nB: 97")
  expect text_of(tab, ".advice")
    == "Use stacked bars rather than pie slices, balloons or shades. Print the figures too."
  expect tab.count(css(".card-aligned .gap")) == 1
  tab.click("Back")

  strike(tab, the_slip)
  shown = own_numbers_screen(tab)
  expect text_of(tab, ".advice")
    == "Use aligned bars rather than stacked bars, pie slices, balloons or shades."
  expect tab.count(css(".card-aligned .gap")) == 0

  percent = each(0, 100)
  other = finish_zigzag_but([(:aligned, 77, percent)])
  strike(other, "Aligned bars at 77%: you guessed {percent}%")
  expect own_numbers_screen(other) == shown
}

test "with two struck, another guess has no offer until one is counted again" {
  tab = finish_zigzag_but([(:aligned, 77, 7), (:slices, 30, 3)])
  strike(tab, the_slip)
  strike(tab, the_three)
  expect_zigzag_ranking(tab)
  expect text_of(tab, ".slips") == "2 guesses struck out as slips."
  expect copy_of(tab).ends_with("12.0 ± 0.0\n2 guesses struck out as slips.")
  tab.click(shades_at_45)
  expect tab.is_visible(at_most_two) and text_of(tab, "dialog > .row button") == "Close"
  tab.click("Close")

  count_again(tab, the_three)
  expect text_of(tab, ".struck") == "7 −70"
  tab.click(shades_at_45)
  expect not tab.is_visible(at_most_two) and tab.is_focused("Close")
  expect text_of(tab, "dialog > .row button") == "Close | Strike out as a slip"
}

test "a struck guess doesn't bend the curve, and is neither a dot nor the chart that's redrawn" {
  tab = finish_zigzag_but(
    [(13, 36), (30, 5), (45, 67), (55, 74), (77, 88), (91, 95)].map(
      ((ratio, percent)) => (Form.balloons, ratio, percent)
    )
  )

  expect text_of(tab, "li:last-child :is(h3, .error)") == "Balloons | 17.3 ± 3.4"
  expect text_of(tab, ".power b") == "0.76" and ruler.marked_ratio(tab, ".drawn .chart") == 30
  expect text_of(tab, ".explanation h3") == "With balloons, no steady bend explains your misses."

  strike(tab, "Balloons at 30%: you guessed 5%")
  expect text_of(tab, "li:last-child :is(h3, .error)") == "Balloons | 15.8 ± 3.7"
  expect text_of(tab, ".power b") == "0.50" and ruler.marked_ratio(tab, ".drawn .chart") == 13
  expect text_of(tab, ".explanation h3")
    == "With balloons, small values look bigger to you than they are."
  expect text_of(tab, ".example")
    == "In this chart the truth was 13%, and you guessed 36%. The curve fitted to all 5 of your guesses puts it at 36%."
  expect tab.count(css(".curve circle")) == 5

  enter_numbers(tab, "A: 100\nB: 25")
  expect text_of(tab, ".card-balloons .seen .percentage") == "100% | 50%"
}

test "a strike lasts through a later set, and Start over clears it" {
  tab = finish_with_the_slip()
  strike(tab, the_slip)
  tab.click("Sharpen it with 30 more charts")
  play_set(tab, (form, ratio) => {
    miss = [2, 4, 6, 9, 12][Int(form)]
    if ratio < 50 { ratio + miss } else { ratio - miss }
  })

  expect_zigzag_ranking(tab)
  expect text_of(tab, ".struck") == "7 −70" and text_of(tab, ".slips") == one_struck

  tab.click("Start over")
  tab.click("Erase my guesses")
  tab.click("Test my eyes")
  for _ in 0..30 { guess(tab, 50) }
  expect tab.count(css(".guess")) == 30 and tab.count(css(".slips, .struck")) == 0
}

test "strikes in two sets leave out a ratio from each, though the table keeps all twelve" {
  tab = finish_zigzag()
  tab.click("Sharpen it with 30 more charts")
  play_set(tab, (_, ratio) => ratio)
  strike(tab, "Pie slices at 91%: you guessed 85%")
  strike(tab, "Balloons at 12%: you guessed 12%")
  expect text_of(tab, ".eyebrow") == "Which chart fools you? After 60 charts:"
  expect tab.is_visible("The charts at 12% and 91% are left out of all five forms.")
  expect text_of(tab, "#review") == "The same 12 ratios, five times over"
  expect text_of(tab, "li h3") == "Aligned bars | Stacked bars | Pie slices | Balloons | Shades"
  expect text_of(tab, ".error") == "1.0 ± 0.4 | 2.0 ± 0.7 | 3.0 ± 1.0 | 4.5 ± 1.5 | 6.0 ± 2.0"
  expect tab.texts(css(".place")) == List.filled(5, "=1")
  expect text_of(tab, ".example").contains("fitted to all 10 of your guesses")
  expect copy_of(tab).contains("over 50 charts:")
}

test "striking an exact guess leaves out another form's slip at its ratio, without crossing it" {
  exact = [0; 6]
  tab = finish_too_high([exact, exact, exact, exact, [0, 0, 0, -50, 0, 0]])
  expect text_of(tab, "li:last-child :is(h3, .error)") == "Shades | 8.3 ± 8.4"
  expect text_of(tab, "h1") == "It’s too close to call."

  strike(tab, "Aligned bars at 55%: you guessed 55%")
  expect text_of(tab, ".struck") == "55 exact"
  expect tab.name_of(css(".struck")) == "Aligned bars at 55%: you guessed 55%, struck out"
  expect tab.texts(css(".error")) == List.filled(5, "0.0 ± 0.0")
  expect text_of(tab, "h1") == "Nothing fools you."
}

test "the redrawing follows the form with the most error, until she chooses one" {
  selected = "[role=tab][aria-selected=true]"
  tab = finish_with_the_slip()
  expect text_of(tab, selected) == "Aligned bars"
  strike(tab, the_slip)
  expect text_of(tab, selected) == "Shades"

  tab.click(role(:tab, "Pie slices"))
  count_again(tab, the_slip)
  expect text_of(tab, selected) == "Pie slices"
  expect text_of(tab, ".explanation h3") == "With pie slices, no steady bend explains your misses."
}

test "the table keeps the order that she sorted it in through a strike" {
  falling = "91% | 77% | 55% | 45% | 30% | 13%"
  tab = finish_zigzag()
  tab.click("Truth")
  expect text_of(tab, "tbody b") == falling
  strike(tab, "Shades at 91%: you guessed 79%")
  expect text_of(tab, "tbody b") == falling and text_of(tab, ".struck") == "79 −12"
}

test "another tab follows a strike, even in a chart that it has open" {
  first = finish_with_the_slip()
  second = open_tab("/")
  strike(first, the_slip)
  expect_zigzag_ranking(second)
  expect second.screen() == first.screen()

  first.click("{the_slip}, struck out")
  count_again(second, the_slip)
  expect text_of(first, "dialog > .row button") == "Close | Strike out as a slip"
}

// The known game's first chart.
const first_guess = "Aligned bars at 19%: you guessed 50%"

test "a tab that has fallen behind keeps another's strike and guesses, and never makes a third strike" {
  (meanwhile, expected) = each(([5], [5, 0]), ([0], [0]), ([5, 35], [5, 35]))
  tab = open_game(played(known_seed, fifties(30)))
  tab.click(first_guess)
  save(tab, played(known_seed, fifties(60), struck: meanwhile), is_heard: false)
  tab.click("Strike out as a slip")
  expect_saved(tab, played(known_seed, fifties(60), struck: expected))
  expect tab.count(css(".struck")) == expected.size and tab.count(css(".guess")) == 60
  expect tab.is_visible(at_most_two) == not expected.has(0)
}

test "a tab that has fallen behind changes no strike in a game that has replaced its own" {
  is_struck = each(false, true)
  struck: List<Int> = if is_struck { [0] } else { [] }
  other_game = each(played(8, fifties(30), struck: struck), Game(0))
  tab = open_game(played(known_seed, fifties(30), struck: struck))
  tab.click(if is_struck { "{first_guess}, struck out" } else { first_guess })
  save(tab, other_game, is_heard: false)
  tab.click(if is_struck { "Count it again" } else { "Strike out as a slip" })
  expect_saved(tab, other_game)
  expect tab.screen() == open_tab("/").screen()
}

test "an open chart closes when its game is replaced, so its offer can't land on the new one" {
  tab = open_game(played(known_seed, fifties(30)))
  tab.click(first_guess)
  expect tab.count(role(:dialog)) == 1
  save(tab, played(8, fifties(30)))
  expect tab.count(role(:dialog)) == 0
}

test "a strike that can't be saved still changes the results, and the page says so" {
  tab = finish_with_the_slip()
  tab.set_storage_full(true)
  strike(tab, the_slip)
  expect_zigzag_ranking(tab)
  expect tab.is_visible("Your changes couldn't be saved on this device.")
}

// The words of the results, but for the table, with each form's redrawing and curve.
fn findings(tab: BrowserTab) -> List<Text> {
  var found: List<Text> = [text_of(tab, "header, section:first-of-type"), copy_of(tab)]
  for form in Form.all {
    tab.click(role(:tab, form.title))
    found.push(text_of(tab, ".perceived"))
    found.push(tab.attribute(css(".fitted"), "points") else panic("there's no curve"))
  }

  found + [own_numbers_screen(tab)]
}

test "two strikes leave each form four guesses, and no guess at their ratios changes a finding" {
  set_time_limit(120s)
  form = Form.all[each(0..5)]
  var found = List<List<Text>>()
  for (low, high) in [(0, 100), (100, 0), (13, 91)] {
    tab = finish_zigzag_but(Form.all.flat_map(it => [(it, 13, low), (it, 91, high)]))
    strike(tab, "{form.title} at 13%: you guessed {low}%")
    strike(tab, "{form.title} at 91%: you guessed {high}%")
    expect_zigzag_ranking(tab)
    tab.click(role(:tab, form.title))
    expect tab.count(css(".curve circle")) == 4
    found.push(findings(tab))
    tab.close()
  }

  expect found[1] == found[0] and found[2] == found[0]
}
