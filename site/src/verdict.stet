// Puts a ranking into words. They never part two forms that the ranking can't tell apart.
import ./forms { Form }
import ./ranking { Standing }

pub fn headline(standings: [Standing]) -> Text {
  [best, .., worst] = standings else panic("there's nothing to compare")
  if worst.score.error == 0 { return "Nothing fools you." }
  if worst.place == 1 {
    if not best.score.clearly_beats(worst.score) { return "It’s too close to call." }
    return "You read {best.score.form.in_prose()} better than {worst.score.form.in_prose()}."
  }

  last = sharing(standings, worst.place)
  if last.size > 2 {
    return "You read {in_prose(sharing(standings, best.place))} best."
  }

  names = in_prose(last)
  "{names.first_bytes(1).upper_ascii()}{names[1..]} fool you most."
}

pub fn summary(standings: [Standing]) -> Text {
  [best, .., worst] = standings else panic("there's nothing to compare")
  (least, most) = (tenths(best.score.error), tenths(worst.score.error))
  if worst.score.error == 0 { return "Every guess was exact. Put the ruler down." }
  if least == most {
    return "You missed by {least} points on average, whatever the form."
  }

  if worst.place == 1 {
    return "Your average miss runs from {least} to {most} points, but the scatter overlaps all the way along, so all five share a place."
  }

  "You missed by {most} points on average with {worst.score.form.in_prose()}, and by {least} with {best.score.form.in_prose()}."
}

// A shared place is written as "=2".
pub fn place(standings: [Standing], standing: Standing) -> Text {
  if sharing(standings, standing.place).size > 1 { "={standing.place}" } else { "{standing.place}" }
}

// Forms that share a place through a chain of close calls may still differ clearly, two by two.
pub fn comparison(standings: [Standing], standing: Standing) -> Text? {
  beaten = standings.filter(other => standing.score.clearly_beats(other.score))
  if beaten.is_empty() { return none }
  if beaten.size == standings.size - 1 { return "Clearly ahead of all the rest" }
  "Clearly ahead of {in_prose(beaten.map(other => other.score.form))}"
}

// The ranking as plain text, to send to a friend.
pub fn postcard(standings: [Standing], chart_count: Int) -> Text {
  lines = standings.map(standing => {
    score = standing.score
    "{place(standings, standing)}. {score.form.title}: {tenths(score.error)} ± {tenths(score.scatter)}"
  })

  "Which chart fools me? My average miss in points, over {chart_count} charts:\n{lines.join("\n")}"
}

pub fn tenths(count: Size) -> Text { "{count / 10}.{count % 10}" }

fn sharing(standings: [Standing], shared_place: Int) -> List<Form> {
  standings.filter(other => other.place == shared_place).map(other => other.score.form)
}

fn in_prose(forms: [Form]) -> Text {
  names = forms.map(form => form.in_prose())
  if names.size < 2 { return names.join("") }
  "{names[..names.size - 1].join(", ")} and {names[names.size - 1]}"
}
