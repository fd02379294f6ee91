// Whether a bend is steady, which "Through your eyes" and "Try my own numbers" both say.
import test_tabs { BrowserTab, css, role }
import ../deck
import ../forms { Form }
import ../game { Position }
import ../helpers { example_seed, first_ratios, played }
import ../player { enter_numbers, finish_zigzag_but, open_game, strike, text_of }

with test_tabs

// Finishes the zigzag game with these guesses for aligned bars, and shows them through her eyes.
fn finish_with_aligned(guesses: [Int; 6]) -> BrowserTab {
  tab = finish_zigzag_but(List.filled_by(6, at => (Form.aligned, first_ratios[at], guesses[at])))
  tab.click(role(:tab, "Aligned bars"))
  tab
}

fn expect_no_steady_bend(tab: BrowserTab, power: Str) {
  expect text_of(tab, ".power b") == power
  expect text_of(tab, ".explanation h3")
    == "With aligned bars, no steady bend explains your misses."
  expect tab.has_text(css(".explanation"), "The curve is a loose fit")
  enter_numbers(tab, "A: 100\nB: 25")
  expect tab.count(css(".card-aligned .seen")) == 0
  expect text_of(tab, ".card-aligned .bend")
    == "You have no steady bend with aligned bars, so they aren’t redrawn."
}

test "a curve that accounts for 46% of six squared misses is no steady bend" {
  expect_no_steady_bend(finish_with_aligned([12, 39, 51, 54, 81, 90]), "0.89")
}

test "guessing 100 or 0 every time is no steady bend" {
  (always_guessed, power) = each((100, "0.20"), (0, "4.00"))
  expect_no_steady_bend(finish_with_aligned([always_guessed; 6]), power)
}

test "72% is a steady bend with six guesses, but 70% isn't once a strike leaves five" {
  tab = finish_with_aligned([15, 39, 51, 56, 81, 90])
  expect text_of(tab, ".power b") == "0.87"
  expect text_of(tab, ".explanation h3")
    == "With aligned bars, small values look bigger to you than they are."
  expect not tab.has_text(css(".explanation"), "The curve is a loose fit")
  enter_numbers(tab, "A: 100\nB: 25")
  expect text_of(tab, ".card-aligned .seen .percentage") == "100% | 30%"

  tab.click("Back")
  strike(tab, "Aligned bars at 77%: you guessed 81%")
  tab.click(role(:tab, "Aligned bars"))
  expect_no_steady_bend(tab, "0.87")
}

// How many points too high a guess is.
type Offset = Int where -9 <= it <= 9

// A form that leans by several points, with this much noise, is near the line.
test "whatever was guessed and struck, both screens agree on each form's bend" (
  leans: [Offset; 5],
  noise: [Offset; 30],
  strikes: [Position; 2],
) {
  set_time_limit(120s)
  questions = deck.deal(example_seed, 0)
  guesses = List.filled_by(30, at => {
    (questions[at].ratio + leans[Int(questions[at].form)] + noise[at] / 2).clamp(0, 100)
  })

  tab = open_game(played(example_seed, guesses, struck: strikes.map(it => Int(it))))
  steady_forms = Form.all.filter(form => {
    tab.click(role(:tab, form.title))
    text_of(tab, ".explanation h3").ends_with("to you than they are.")
  })

  tab.click("Try my own numbers")
  for form in Form.all {
    is_steady = steady_forms.has(form)
    expect text_of(tab, ".card-{form.name} .bend").starts_with("You have a steady") == is_steady
    expect tab.count(css(".card-{form.name} .seen")) == Int(is_steady)
  }
}
