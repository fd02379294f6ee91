// What a game's finished sets say about the player. The results and "Try my own numbers" both show
// these, and neither works any of it out for itself.
import ./answers { Answer, counted_answers }
import ./forms { Form }
import ./game { Game }
import ./perception { Eye }
import ./ranking { Standing }

pub type Findings { pub readonly counted: List<Answer>, pub readonly standings: List<Standing> }

// How one form looks to the player, and the answers which show that.
pub data Sight { eye: Eye, answers: List<Answer> }

pub fn findings_of(game: Game) -> Findings? {
  claim (result is none) == (game.finished_sets() == 0)
  claim if result is some(found) {
    found.counted == counted_answers(game)
      and found.standings == ranking.of_answers(counted_answers(game))
  }

  if game.finished_sets() == 0 { return none }
  counted = counted_answers(game)
  Findings { counted, standings: ranking.of_answers(counted) }
}

// A fit tries hundreds of powers, so it's only made for a form that's shown.
pub fn Findings.sight_of(self, form: Form) -> Sight {
  answers = @counted.filter(answer => answer.question.form == form)
  Sight { eye: perception.fit(answers), answers }
}
