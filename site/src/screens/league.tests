import test_tabs { css }
import ../player { finish_known_game, finish_too_high, play_set, start, start_known_game, text_of }

with test_tabs

test "a player who measures every drawing makes no error at all" {
  tab = start()
  play_set(tab, (_, ratio) => ratio)
  expect text_of(tab, "h1") == "Nothing fools you."
  expect tab.texts(css(".error")) == List.filled(5, "0.0 ± 0.0")
  expect tab.texts(css(".place")) == List.filled(5, "=1")
}

// With balloons she misses by 25, 24, 24, 19, 10 and 6. That's a mean of 18 and a variance of 66,
// so the standard error is the root of 11.
test "the ranking has the figures that were worked out by hand" {
  tab = finish_known_game()
  expect text_of(tab, "h1") == "Balloons fool you most."
  expect text_of(tab, ".lead")
    == "You missed by 18.0 points on average with balloons, and by 1.0 with aligned bars."
  expect text_of(tab, "li h3") == "Aligned bars | Stacked bars | Pie slices | Shades | Balloons"
  expect text_of(tab, ".place") == "1 | =2 | =2 | 4 | 5"
  expect text_of(tab, ".error") == "1.0 ± 0.5 | 4.0 ± 0.9 | 5.0 ± 0.9 | 10.0 ± 0.0 | 18.0 ± 3.4"
  expect text_of(tab, ".starts-place .place") == "1 | =2 | 4 | 5"
  expect tab.texts(css(".form p")) == [
    "Clearly ahead of all the rest",
    "Clearly ahead of shades and balloons",
    "Clearly ahead of shades and balloons",
    "Clearly ahead of balloons",
  ]
}

test "the ranking's own bars start from zero, and are drawn to its axis" {
  tab = finish_known_game()
  expect text_of(tab, ".axis text") == "0 | 5 | 10 | 15 | 20 | 25"
  expect tab.attribute(css("li:last-child .miss"), "x") is none
  expect tab.attribute(css("li:last-child .miss"), "width") == "72%"
  expect tab.attribute(css("li:last-child .whisker"), "x1") == "58.4%"
  expect tab.attribute(css("li:last-child .whisker"), "x2") == "85.6%"
  expect tab.attribute(css("li:last-child :nth-child(1 of .cap)"), "x1") == "58.4%"
  expect tab.attribute(css("li:last-child :nth-child(2 of .cap)"), "x1") == "85.6%"
}

// One miss in six has a whisker that ends at a third of it, so these end at 5, 5.4, 10.4 and 25.4.
test "the axis is in points, and ticks in round steps that leave room for every whisker" {
  (miss, ticks) = each(
    (0, "0 | 1 | 2 | 3 | 4 | 5"),
    (15, "0 | 1 | 2 | 3 | 4 | 5"),
    (16, "0 | 2 | 4 | 6 | 8 | 10"),
    (31, "0 | 5 | 10 | 15 | 20 | 25"),
    (76, "0 | 10 | 20 | 30 | 40 | 50"),
  )

  exact = [0; 6]
  tab = finish_too_high([exact, exact, exact, exact, [miss, 0, 0, 0, 0, 0]])
  expect text_of(tab, ".axis text") == ticks and text_of(tab, ".axis .unit") == "points"
}

test "the axis's unit is under its ticks, on a phone too" {
  tab = finish_known_game()
  for width in [360, 1280] {
    tab.resize(width, 640)
    (ticks, unit) = (tab.bounding_box(css(".axis .plot")), tab.bounding_box(css(".axis .unit")))
    expect unit.y >= ticks.y + ticks.height and unit.x == ticks.x and unit.width == ticks.width
  }
}

test "misses of over 50 points get an axis that ticks in 20s" {
  tab = start_known_game()
  play_set(tab, (_, ratio) => if ratio < 50 { ratio + 62 } else { max(ratio - 62, 0) })
  expect text_of(tab, "li:last-child .error") == "60.7 ± 1.4"
  expect text_of(tab, ".axis text") == "0 | 20 | 40 | 60 | 80 | 100"
}

// One miss of 2 in six is an average of 0.33, and a standard error of 0.33, which is rounded up.
test "a whisker that's longer than its bar stops at zero" {
  tab = start_known_game()
  play_set(tab, (form, ratio) => if form == :shades and ratio == 19 { 21 } else { ratio })
  expect text_of(tab, "li:last-child .error") == "0.3 ± 0.4"
  expect tab.attribute(css("li:last-child .whisker"), "x1") == "0%"
  expect text_of(tab, "h1") == "It’s too close to call." and tab.count(css(".form p")) == 0
}

// She types 8 for 87 once. That gives balloons the most error, and a whisker that reaches zero.
test "one slip doesn't make clear differences too close to call" {
  tab = start_known_game()
  play_set(tab, (form, ratio) => match form {
    :aligned => ratio + 1
    :stacked => ratio + 5
    :slices => ratio - 8
    :shades => ratio - 11
    :balloons => if ratio == 87 { 8 } else { ratio }
  })

  expect text_of(tab, ".error") == "1.0 ± 0.0 | 5.0 ± 0.0 | 8.0 ± 0.0 | 11.0 ± 0.0 | 13.2 ± 13.2"
  expect tab.texts(css(".form p"))[0] == "Clearly ahead of stacked bars, pie slices and shades"
  expect text_of(tab, "h1") == "You read aligned bars better than shades."
}

const always_two = [2, 2, 2, 2, 2, 2]
const uneven = [2, 2, 2, 4, 4, 4]
const one_wild = [30, 0, 0, 0, 0, 0]

test "within a shared place, a gap of exactly twice the scatter isn't clear, as the note says" {
  tab = finish_too_high([always_two, uneven, uneven, uneven, one_wild])
  expect text_of(tab, ".error") == "2.0 ± 0.0 | 3.0 ± 0.5 | 3.0 ± 0.5 | 3.0 ± 0.5 | 5.0 ± 5.0"
  expect tab.texts(css(".place")) == List.filled(5, "=1")
  expect text_of(tab, "h1") == "It’s too close to call." and tab.count(css(".form p")) == 0
  expect text_of(tab, ".footnote").contains(
    "Within a shared place, one form is “clearly ahead” of another only if its average miss is lower by more than twice their two scatters added together."
  )
}

test "within a shared place, a gap of just over twice the scatter is clear" {
  tab = finish_too_high([always_two, uneven, [2, 2, 3, 4, 4, 4], uneven, one_wild])
  expect text_of(tab, ".error") == "2.0 ± 0.0 | 3.0 ± 0.5 | 3.0 ± 0.5 | 3.2 ± 0.5 | 5.0 ± 5.0"
  expect tab.texts(css(".place")) == List.filled(5, "=1")
  expect text_of(tab, "h1") == "You read aligned bars better than pie slices."
  expect text_of(tab, "li .form > *")
    == "Aligned bars | Clearly ahead of pie slices | Stacked bars | Balloons | Pie slices | Shades"
}

test "a better place is clear, though the gap is only twice the scatter" {
  tab = finish_too_high([always_two, uneven, uneven, uneven, uneven])
  expect text_of(tab, ".place") == "1 | =2 | =2 | =2 | =2"
  expect text_of(tab, "h1") == "You read aligned bars best."
  expect text_of(tab, "li .form > *")
    == "Aligned bars | Clearly ahead of all the rest | Stacked bars | Pie slices | Balloons | Shades"

  tab.click("Copy my ranking")
  expect (tab.copied() else "").lines()[1]
    == "1. Aligned bars: 2.0 ± 0.0 (clearly ahead of all the rest)"
}

test "when all five share a place, the page and the copy both say what's clear" {
  tab = finish_too_high([
    always_two,
    [3, 3, 3, 5, 5, 5],
    [5, 5, 5, 7, 7, 7],
    [7, 7, 7, 9, 9, 9],
    [60, 0, 0, 0, 0, 0],
  ])

  expect tab.texts(css(".place")) == List.filled(5, "=1")
  expect text_of(tab, "h1") == "You read aligned bars better than balloons."
  expect tab.texts(css("li .form > *")) == [
    "Aligned bars",
    "Clearly ahead of stacked bars, pie slices and balloons",
    "Stacked bars",
    "Clearly ahead of balloons",
    "Pie slices",
    "Balloons",
    "Shades",
  ]

  tab.click("Copy my ranking")
  expect tab.copied() == """
    Which chart fools me? My average miss in points, over 30 charts:
    =1. Aligned bars: 2.0 ± 0.0 (clearly ahead of stacked bars, pie slices and balloons)
    =1. Stacked bars: 4.0 ± 0.5 (clearly ahead of balloons)
    =1. Pie slices: 6.0 ± 0.5
    =1. Balloons: 8.0 ± 0.5
    =1. Shades: 10.0 ± 10.0
    """
}
