import random
import ./deck
import ./forms { Form }
import ./helpers { answers_for, example_seed, ranking_for }

// The errors go to the forms in their usual order, and each has a scatter of 0.6 points.
fn ranked(errors: [Int]) -> List<Standing> { ranking_for(errors.map(error => (error, 6))) }

test "the headline names every form that shares the place that it speaks of" {
  expect headline(ranked([10, 10, 10, 90, 10])) == "Balloons fool you most."
  expect headline(ranked([10, 95, 90, 10, 10])) == "Pie slices and stacked bars fool you most."
  expect headline(ranked([10, 90, 90, 90, 90])) == "You read aligned bars best."
  expect headline(ranked([10, 90, 12, 90, 90])) == "You read aligned bars and pie slices best."
}

test "a chain of close calls has no winner, though its ends are told apart" {
  standings = ranked([10, 20, 30, 40, 50])
  expect headline(standings) == "You read aligned bars better than shades."
  expect summary(standings).starts_with("Your average miss runs from 1.0 to 5.0 points, but")
  expect standings.map(it => place(standings, it)) == ["=1", "=1", "=1", "=1", "=1"]
  expect comparison(standings, standings[0]) == "Clearly ahead of balloons and shades"
  expect comparison(standings, standings[3]) is none
}

expect headline(ranked([10, 14, 18, 20, 22])) == "It’s too close to call."
expect headline(ranked([0, 0, 0, 0, 0])) == "Nothing fools you."

expect summary(ranked([30, 30, 30, 30, 30]))
  == "You missed by 3.0 points on average, whatever the form."

// The gap is 4.0 points, so it takes both scatters to tell, and either one alone would mislead.
test "within a shared place, the words go by twice both forms' scatter" {
  (better, worse, is_clear) = each((1, 19, false), (19, 1, false), (1, 18, true), (18, 1, true))
  standings = ranking_for([(10, better), (20, 50), (20, 50), (20, 50), (50, worse)])
  if is_clear {
    expect headline(standings) == "You read aligned bars better than shades."
    expect comparison(standings, standings[0]) == "Clearly ahead of shades"
  } else {
    expect headline(standings) == "It’s too close to call."
    expect comparison(standings, standings[0]) is none
  }
}

test "a better place is enough, but a lower place that's shared takes twice the scatter too" {
  standings = ranked([10, 23, 35, 47, 48])
  expect standings.map(it => place(standings, it)) == ["1", "=2", "=2", "=2", "=2"]
  expect standings.map(it => comparison(standings, it) else "")
    == ["Clearly ahead of all the rest", "Clearly ahead of shades", "", "", ""]
}

test "the headline passes over a first form that's clearly ahead of none" {
  standings = ranking_for([(10, 40), (20, 1), (30, 1), (40, 1), (50, 40)])
  expect headline(standings) == "You read stacked bars better than balloons."
}

type Tenths = Int where 0 <= it <= 40

// In the order that they're first named.
fn named_in(words: Str) -> List<Form> {
  Form.all
    .filter(form => words.lower_ascii().contains(form.in_prose()))
    .sorted_by(form => words.lower_ascii().find_bytes(form.in_prose()) else 0)
}

test "the words set two forms apart if one is clearly ahead, and never otherwise" (
  pairs: [(Tenths, Tenths); 5],
) {
  scores = pairs.map(((error, scatter)) => (3 * error, scatter / 2))
  standings = ranking_for(scores)
  places = standings.sorted_by(it => Int(it.score.form)).map(it => it.place)
  clear_of = Form.all.map(a => Form.all.filter(b => {
    (upper, lower) = (scores[Int(a)], scores[Int(b)])
    places[Int(a)] < places[Int(b)]
      or (places[Int(a)] == places[Int(b)] and upper.0 + 2 * upper.1 < lower.0 - 2 * lower.1)
  }))

  copied = postcard(standings, 30, 0)
  for at, standing in standings {
    form = standing.score.form
    words = comparison(standings, standing) else ""
    beaten = if words.ends_with("all the rest") {
      Form.all.filter(it => it != form)
    } else {
      named_in(words)
    }

    expect Set.of(beaten) == Set.of(clear_of[Int(form)])

    ending = if beaten.is_empty() { "" } else { " (c{words[1..]})" }
    expect copied.lines()[at + 1].cut_text(" ± ").1 == "{tenths(standing.score.scatter)}{ending}"
  }

  words = headline(standings)
  expect (words == "It’s too close to call.")
    == (clear_of.all(beaten => beaten.is_empty()) and scores.any(it => it.0 > 0))

  named = named_in(words)
  others = Form.all.filter(form => not named.has(form))
  (ahead, behind) = if words.contains("better than") {
    (named[..1].list(), named[1..].list())
  } else if words.ends_with("best.") {
    (named, others)
  } else {
    (others, named)
  }

  expect ahead.all(a => behind.all(b => clear_of[Int(a)].has(b)))

  listed = standings.map(it => it.score.form)
  if places.all(it => it == 1)
      and listed.first_where(it => clear_of[Int(it)].size > 0) is some(first) {
    last = listed.last_where(it => clear_of[Int(first)].has(it)) else panic("it's ahead of none")
    expect words == "You read {first.in_prose()} better than {last.in_prose()}."
  }

  expect summary(standings).contains("all five share a place")
    == (standings.all(it => it.place == 1) and Set.of(scores.map(it => it.0)).size > 1)
}

test "only a player with no error in any form is told that nothing fools her" {
  expect summary(ranked([0, 0, 0, 0, 0])) == "Every guess was exact. Put the ruler down."
  expect headline(ranked([0, 0, 1, 0, 0])) == "It’s too close to call."
  expect summary(ranked([0, 0, 1, 0, 0])).starts_with("Your average miss runs from 0.0 to 0.1")
}

// README.md gives these figures. This player's guesses have the same normal noise in every form.
test "luck alone sets forms apart in about 15% of games" {
  set_time_limit(120s)
  var rng = random.new(1), set_apart = 0, placed_apart = 0
  ratios = deck.deal(example_seed, 0).filter(it => it.form == :aligned).map(it => it.ratio)
  for _ in 0..10_000 {
    standings = ranking.of_answers(Form.all.flat_map(form => answers_for(form, ratios.map(ratio => {
      (ratio, (F64(ratio) + 6.0 * rng.normal()).round().to_int_clamped(0, 100))
    }))))

    if headline(standings) != "It’s too close to call." { set_apart += 1 }
    if standings.any(it => it.place > 1) { placed_apart += 1 }
  }

  expect set_apart == 1530 and placed_apart == 900
}
