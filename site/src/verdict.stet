// Puts a ranking into words. They never set two forms apart unless one is clearly ahead.
import ./ranking { Standing, is_clearly_ahead, is_ranking }
import ./score { Score }
import ./slip_notes

// What the headline says, before it's worded.
type Finding =
  | flawless
  | too_close
  | reads_better(better: Standing, worse: Standing)
  | reads_best(List<Standing>)
  | fools_most(List<Standing>)

pub fn headline(standings: [Standing]) -> Text {
  match finding(standings) {
    :flawless => "Nothing fools you."
    :too_close => "It’s too close to call."
    :reads_better(better, worse) => "You read {in_prose([better])} better than {in_prose([worse])}."
    :reads_best(named) => "You read {in_prose(named)} best."
    :fools_most(named) => {
      names = in_prose(named)
      "{names.first_bytes(1).upper_ascii()}{names[1..]} fool you most."
    }
  }
}

fn finding(standings: [Standing]) -> Finding {
  claim if is_ranking(standings) { is_borne_out(result, standings) }

  [best, .., worst] = standings else panic("there's nothing to compare")
  if worst.score.error == 0 { return :flawless }
  if worst.place == 1 {
    better = ranking.leader(standings) else return :too_close
    worse = ranking.clearly_behind(standings, better).last() else panic("it leads no form")
    return :reads_better(better, worse)
  }

  last = sharing(standings, worst.place)
  if last.size > 2 { :reads_best(sharing(standings, best.place)) } else { :fools_most(last) }
}

// Forms that are singled out are clearly ahead of, or behind, every form that isn't. It's only too
// close to call if no form is clearly ahead of another.
spec fn is_borne_out(found: Finding, standings: [Standing]) -> Bool {
  match found {
    :flawless => every it in standings { it.score.error == 0 }
    :too_close => standings.size >= 2
      and (every it in standings { it.place == 1 })
      and every a in standings {
        every b in standings { not is_clearly_ahead(a, b) }
      }
    :reads_better(better, worse) =>
      (every it in standings { it.place == 1 }) and is_first_clear_pair(better, worse, standings)
    :reads_best(named) => is_some_of(named, standings) and every a in named {
      every b in standings { named.has(b) or is_clearly_ahead(a, b) }
    }
    :fools_most(named) => is_some_of(named, standings) and every b in named {
      every a in standings { named.has(a) or is_clearly_ahead(a, b) }
    }
  }
}

// The first form that's clearly ahead of any, and the last one that it's clearly ahead of.
spec fn is_first_clear_pair(better: Standing, worse: Standing, standings: [Standing]) -> Bool {
  standings.first_where(a => any b in standings { is_clearly_ahead(a, b) }) == better
    and standings.last_where(b => is_clearly_ahead(better, b)) == worse
}

// Some of them, but neither none nor all.
spec fn is_some_of(named: [Standing], standings: [Standing]) -> Bool {
  named.size > 0
    and (every it in named { standings.has(it) })
    and any it in standings { not named.has(it) }
}

pub fn summary(standings: [Standing]) -> Text {
  [best, .., worst] = standings else panic("there's nothing to compare")
  (least, most) = (error_text(best.score), error_text(worst.score))
  if worst.score.error == 0 { return "Every guess was exact. Put the ruler down." }
  if least == most {
    return "You missed by {least} points on average, whatever the form."
  }

  if worst.place == 1 {
    return "Your average miss runs from {least} to {most} points, but the scatter overlaps all the way along, so all five share a place."
  }

  "You missed by {most} points on average with {worst.score.form.in_prose()}, and by {least} with {best.score.form.in_prose()}."
}

// A shared place is written as "=2".
pub fn place(standings: [Standing], standing: Standing) -> Text {
  if sharing(standings, standing.place).size > 1 { "={standing.place}" } else { "{standing.place}" }
}

// Forms that share a place through a chain of close calls may still differ clearly, two by two.
pub fn comparison(standings: [Standing], standing: Standing) -> Text? {
  // It names just the forms that this one is clearly ahead of.
  spec behind = standings.filter(other => is_clearly_ahead(standing, other))
  claim (result is none) == (behind.size == 0)
  claim if result is some(words) {
    words
      == if behind.size == standings.size - 1 {
        "Clearly ahead of all the rest"
      } else {
        "Clearly ahead of {in_prose(behind)}"
      }
  }

  beaten = ranking.clearly_behind(standings, standing)
  if beaten.is_empty() { return none }
  if beaten.size == standings.size - 1 { return "Clearly ahead of all the rest" }
  "Clearly ahead of {in_prose(beaten)}"
}

// The ranking as plain text, to send to a friend.
pub fn postcard(standings: [Standing], chart_count: Int, strike_count: Int) -> Text {
  var lines = standings.map(standing => postcard_line(standings, standing))
  if slip_notes.struck(strike_count) is some(note) { lines.push(note) }
  "Which chart fools me? My average miss in points, over {chart_count} charts:\n{lines.join("\n")}"
}

fn postcard_line(standings: [Standing], standing: Standing) -> Text {
  score = standing.score
  figures = "{place(standings, standing)}. {score.form.title}: {score_text(score)}"
  words = comparison(standings, standing) else return figures
  "{figures} ({words.lower_ascii()})"
}

// A score reads "4.0 ± 0.9". The ranking shows its two parts in different type.
pub fn score_text(score: Score) -> Text { "{error_text(score)} {scatter_text(score)}" }

pub fn error_text(score: Score) -> Text { tenths(score.error) }

pub fn scatter_text(score: Score) -> Text { "± {tenths(score.scatter)}" }

fn tenths(count: Size) -> Text { "{count / 10}.{count % 10}" }

fn sharing(standings: [Standing], shared_place: Int) -> List<Standing> {
  standings.filter(other => other.place == shared_place)
}

pub fn in_prose(named: [Standing], conjunction: Str = "and") -> Text {
  names = named.map(standing => standing.score.form.in_prose())
  if names.size < 2 { return names.join("") }
  "{names[..names.size - 1].join(", ")} {conjunction} {names[names.size - 1]}"
}
