import test_tabs { css, role }
import ../helpers { played }
import ../player {
  finish_known_game, finish_too_high, flawed_eye, open_game, play_set, start_known_game, text_of,
}
import ../ruler { marked_ratio, number, numbers, percentages, sizes }

with test_tabs

// The root of 19% is 43.6%, and the root of 37% is 60.8%, so 19% is bent further.
test "someone who goes by width is shown balloons whose areas are what she guessed" {
  tab = finish_known_game()
  expect text_of(tab, "[role=tab][aria-selected=true]") == "Balloons"
  expect text_of(tab, ".explanation h3")
    == "With balloons, small values look bigger to you than they are."
  expect text_of(tab, ".power b") == "0.50"
  expect text_of(tab, ".example")
    == "In this chart the truth was 19%, and you guessed 44%. The curve fitted to all 6 of your guesses puts it at 44%."
  expect text_of(tab, ".drawn .tag.smaller") == "19%" and marked_ratio(tab, ".drawn .chart") == 19
  expect text_of(tab, ".seen .tag.smaller") == "44%" and marked_ratio(tab, ".seen .chart") == 44
  outline_x = numbers(tab, ".seen .outline", "transform")[0]
  expect outline_x == numbers(tab, ".seen .tag.smaller", "transform")[0]
}

test "the plot has a dot for each guess, and the curve passes through them" {
  tab = finish_known_game()
  dots = List.filled_by(tab.count(css(".curve circle")), at => {
    dot = ".curve circle:nth-of-type({at + 1})"
    "{(number(tab, dot, "cx") / 2.4).to_fixed(0)}:{(-number(tab, dot, "cy") / 2.4).to_fixed(0)}"
  })

  expect dots.sorted() == ["19:44", "37:61", "38:62", "54:73", "79:89", "87:93"]

  // A quarter of the way along, it's half way up.
  expect (tab.attribute(css(".fitted"), "points") else "").contains(" 60.0,-120.0 ")
}

// Squaring turns 54% into 29%, which is the furthest that it moves any of the six.
test "every form can be redrawn, with the true size outlined" {
  tab = start_known_game()
  play_set(tab, (_, ratio) => (ratio * ratio + 50) / 100)
  for form in Form.all {
    tab.click(role(:tab, form.title))
    expect text_of(tab, ".explanation h3").ends_with("look smaller to you than they are.")
    expect marked_ratio(tab, ".drawn .chart") == 54 and marked_ratio(tab, ".seen .chart") == 29
    marked = sizes(tab, ".seen .chart", ".mark.marked")
    expect percentages(marked + sizes(tab, ".seen .chart", ".outline"))[2] == 54
    expect tab.count(css(".drawn .outline")) == 0
  }
}

test "a stack and its redrawing are to the same scale" {
  shift = each(-9, 9)
  tab = start_known_game()
  play_set(tab, (_, ratio) => ratio + shift)
  tab.click(role(:tab, "Stacked bars"))
  expect sizes(tab, ".drawn .chart", ".mark").max() == sizes(tab, ".seen .chart", ".mark").max()
}

test "misses that no curve explains aren't called a bend" {
  tab = start_known_game()
  play_set(tab, (_, ratio) => if ratio is 19 | 38 | 79 { ratio + 9 } else { ratio - 9 })
  expect text_of(tab, ".explanation h3") == "With shades, no steady bend explains your misses."
  expect tab.has_text(css(".explanation"), "The curve is a loose fit")
  expect not finish_known_game().has_text(css(".explanation"), "The curve is a loose fit")
}

test "exact guesses have no bend in any form, and only balloons get a word about width" {
  tab = finish_too_high([[0; 6]; 5])
  power = "The curve raises each ratio to the power 1.00. A perfect eye has 1.00."
  for form in Form.all {
    tab.click(role(:tab, form.title))
    expect text_of(tab, ".explanation h3")
      == "You see {form.title.lower_ascii()} just as they’re drawn."
    expect text_of(tab, ".power")
      == if form == :balloons {
        "{power} Going by width in place of area would give 0.50."
      } else {
        power
      }
  }
}

test "guessing 0 or 100 every time still draws every form" {
  always_guessed = each(0, 100)
  tab = start_known_game()
  play_set(tab, (_, _) => always_guessed)
  for form in Form.all {
    tab.click(role(:tab, form.title))
    expect text_of(tab, ".seen .tag.smaller") == "{marked_ratio(tab, ".seen .chart")}%"
  }
}

// Guessing zero shrinks the other slices, and in this game that leaves the larger with most of the
// pie.
test "a redrawn slice can be more than half the pie" {
  tab = open_game(played(2, List.filled(30, 0)))
  tab.click(role(:tab, "Pie slices"))
  expect sizes(tab, ".seen .chart", ".mark").any(angle => angle > 180.0)
}

test "the outline starts where the smaller value does" {
  tab = start_known_game()
  play_set(tab, (_, ratio) => (ratio * ratio + 50) / 100)
  for form in Form.all {
    tab.click(role(:tab, form.title))
    marked = sizes(tab, ".seen .chart", ".mark.marked")
    smaller = ".seen :nth-child({if marked[0] < marked[1] { 1 } else { 2 }} of .mark.marked)"
    outline = ".seen .outline"
    match form {
      :aligned | :stacked => {
        feet = [smaller, outline].map(it => number(tab, it, "y") + number(tab, it, "height"))
        expect feet[0].is_near(feet[1], 0.001)
          and number(tab, smaller, "x") == number(tab, outline, "x")
      }
      :slices => expect numbers(tab, smaller, "d")[..4] == numbers(tab, outline, "d")[..4]
      :balloons =>
        expect numbers(tab, smaller, "transform")[..2] == numbers(tab, outline, "transform")[..2]
      :shades => expect number(tab, smaller, "x") + number(tab, smaller, "width") / 2.0
        == number(tab, outline, "cx")
    }
  }
}

// Alone, the first set would give a power of 1 and the second one of 0.5.
test "the curve is fitted to every set's guesses" {
  tab = start_known_game()
  play_set(tab, (_, ratio) => ratio)
  tab.click("Sharpen it with 30 more charts")
  play_set(tab, (_, ratio) => flawed_eye(:balloons, ratio))
  expect text_of(tab, ".power b") == "0.72"
  expect text_of(tab, ".example")
    == "In this chart the truth was 24%, and you guessed 49%. The curve fitted to all 12 of your guesses puts it at 36%."
}
