import ./helpers { numbers_in, ranking_for }

fn advice_for(pairs: [(Int, Int)], text: Str) -> Text {
  in_words(ranking_for(pairs), numbers_in(text))
}

test "the advice names all that the favored form is clearly ahead of, in the ranking's order" {
  expect advice_for([(90, 1), (70, 1), (10, 1), (50, 1), (30, 1)], "A: 2\nB: 1")
    == "Use pie slices rather than shades, balloons, stacked bars or aligned bars."
  expect advice_for([(10, 5), (11, 5), (12, 5), (91, 5), (90, 5)], "A: 2\nB: 1")
    == "Use aligned bars rather than shades or balloons."
}

test "the figures go by the favored form's error, and not by the first's or another's" {
  pairs = [(20, 20), (30, 0), (38, 5), (60, 5), (100, 100)]
  expect advice_for(pairs, "A: 100\nB: 97")
    == "Use stacked bars rather than balloons. Print the figures too."
  expect advice_for(pairs, "A: 100\nB: 96.999") == "Use stacked bars rather than balloons."
}

test "with no form favored, they go by the first in the ranking" {
  pairs = [(50, 50), (30, 5), (20, 0), (30, 5), (30, 5)]
  expect advice_for(pairs, "A: 100\nB: 98") == "Your ranking favors no form. Print the figures too."
  expect advice_for(pairs, "A: 100\nB: 97.999") == "Your ranking favors no form."
}

test "a flawless player needs no figures, however close her numbers are" {
  expect advice_for(List.filled(5, (0, 0)), "A: 1,000,000\nB: 999,999.999\nC: 1,000,000")
    == "Your ranking favors no form."
}
