import ./deck { Question }
import ./forms { Form }
import ./game { Answer }

// Each pair is a true ratio and the guess at it.
pub fn answers_for(form: Form, pairs: [(Int, Int)]) -> List<Answer> {
  pairs.map(((ratio, guess)) => Answer { position: 0, question: Question { form, ratio }, guess })
}
