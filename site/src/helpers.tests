import ./deck { Question }
import ./forms { Form }
import ./game { Answer }

// Each pair is a true ratio and the guess at it.
pub fn answers_for(form: Form, pairs: [(Int, Int)]) -> List<Answer> {
  pairs.map(((ratio, guess)) => Answer { position: 0, question: Question { form, ratio }, guess })
}

pub const budget = """
  Rent: $1,200
  Food: 432
  Wages: 1,152
  Travel: 408.5
  Stamps: 3
  Fines: 0
  """

// Types these thousandths as "Item 1", "Item 2" and so on.
pub fn lines_for(amounts: [Int]) -> Text {
  List
    .filled_by(amounts.size, at => {
      "Item {at + 1}: {amounts[at] / 1000}.{(amounts[at] % 1000).zero_pad(3)}"
    })
    .join("\n")
}
