// Says which form the player should use for her own numbers.
import ./gaps
import ./numbers { Numbers }
import ./ranking { Standing, is_clearly_ahead, is_ranking }
import ./verdict { in_prose }

// If no form is favored, `rather_than` is empty and `form` is the first in the ranking.
data Advice { form: Standing, rather_than: List<Standing>, needs_figures: Bool }

pub fn in_words(standings: [Standing], numbers: Numbers) -> Text {
  advice = advise(standings, numbers)
  choice = if advice.rather_than.is_empty() {
    "Your ranking favors no form."
  } else {
    "Use {in_prose([advice.form])} rather than {in_prose(advice.rather_than, conjunction: "or")}."
  }

  if advice.needs_figures { "{choice} Print the figures too." } else { choice }
}

fn advise(standings: [Standing], numbers: Numbers) -> Advice {
  require standings.size > 0

  spec favored = standings.first_where(a => any b in standings { is_clearly_ahead(a, b) })
  claim result.form == (favored else standings[0])
  claim result.rather_than == standings.filter(other => is_clearly_ahead(result.form, other))
  claim result.rather_than.is_empty() == (favored is none)
  claim result.needs_figures == (gaps.fine_gaps(numbers, result.form.score.error).size > 0)

  // She's never steered away from a form that she may well read as accurately.
  claim if is_ranking(standings) {
    every other in result.rather_than {
      result.form.score.error + result.form.score.scatter < other.score.error - other.score.scatter
    }
  }

  form = ranking.leader(standings) else standings[0]
  Advice {
    form,
    rather_than: ranking.clearly_behind(standings, form),
    needs_figures: not gaps.fine_gaps(numbers, form.score.error).is_empty(),
  }
}
