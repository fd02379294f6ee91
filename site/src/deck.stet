// Deals the questions. A set asks about a few ratios, and each of them comes once in every form.
import random { Rng }
import ./forms { Form, form_count }

pub const ratios_per_set = 6
pub const set_size = ratios_per_set * form_count
pub const max_sets = 3

// A set takes one ratio from each of six equal ranges, so that it has both small and large ones.
const lowest_ratio = 10
const range_width = 14

// This many tries at a swap are enough to move every question several times.
const swap_tries = 1000

// The smaller value, as a percentage of the larger.
pub type Ratio = Int where lowest_ratio <= it < lowest_ratio + ratios_per_set * range_width
pub type SetIndex = Int where 0 <= it < max_sets

pub data Question { form: Form, ratio: Ratio }

// Whatever ratio is asked about in one form is asked about in every form, and only once in each.
pub spec fn is_fair(questions: [Question]) -> Bool {
  questions.all_distinct(question => question) and every question in questions {
    every form: Form { questions.has(Question { form, ratio: question.ratio }) }
  }
}

// A seed always gives the same sets, and no two of them share a ratio.
pub fn deal(seed: u32, set: SetIndex) -> List<Question> {
  claim result.size == set_size

  claim is_fair(result)
  claim every form: Form {
    result.count(question => question.form == form) == ratios_per_set
  }

  claim every question in result { belongs_to_set(seed, set, question.ratio) }

  // A form doesn't come twice in a row, or twice in a run of five.
  claim every i, a in result {
    every j, b in result {
      if i < j and a.form == b.form { j - i > 1 and i / form_count != j / form_count }
    }
  }

  // A ratio stays away for at least two questions.
  claim every i, a in result {
    every j, b in result {
      if i < j and a.ratio == b.ratio { j - i > 2 }
    }
  }

  var rng = random.stream(seed, 1 + set)
  var questions = in_rotation(pick_ratios(seed, set))
  shuffle_apart(edit questions, edit rng)
  questions
}

// A game's first few sets, one after another. Together they're fair too, so no ratio is in two.
pub fn deal_sets(seed: u32, count: Int) -> List<Question> {
  require 0 <= count <= max_sets
  claim result.size == count * set_size
  claim every at, question in result { question == deal(seed, at / set_size)[at % set_size] }
  claim is_fair(result)
  claim every form: Form {
    result.count(question => question.form == form) == count * ratios_per_set
  }

  var questions = List<Question>()
  for set in 0..count {
    invariant questions.size == set * set_size
    invariant is_fair(questions)
    invariant every at, question in questions {
      belongs_to_set(seed, at / set_size, question.ratio)
    }

    dealt = deal(seed, set)

    // This is why the sets are still fair once they're joined.
    prove every earlier in questions {
      every later in dealt { earlier.ratio != later.ratio }
    }

    questions.extend(dealt)
  }

  questions
}

// A ratio belongs to one set at most, since each range gives the sets different offsets.
spec fn belongs_to_set(seed: u32, set: SetIndex, ratio: Ratio) -> Bool {
  pick_offsets(seed)[(ratio - lowest_ratio) / range_width][set]
    == (ratio - lowest_ratio) % range_width
}

fn pick_ratios(seed: u32, set: SetIndex) -> List<Ratio> {
  claim result.size == ratios_per_set
  claim every j in 0..result.size {
    every i in 0..j { result[i] < result[j] }
  }

  claim every ratio in result { belongs_to_set(seed, set, ratio) }

  offsets = pick_offsets(seed)
  List.filled_by(ratios_per_set, range => lowest_ratio + range * range_width + offsets[range][set])
}

// For each range, how far into it each set's ratio is.
fn pick_offsets(seed: u32) -> List<List<Int>> {
  claim result.size == ratios_per_set
  claim every offsets in result {
    offsets.size == max_sets
      and offsets.all_distinct(offset => offset)
      and every offset in offsets { 0 <= offset < range_width }
  }

  var rng = random.stream(seed, 0), picked = List<List<Int>>()
  for _ in 0..ratios_per_set {
    picked.push(rng.sample(List.filled_by(range_width, offset => offset), max_sets))
  }

  picked
}

// Five and six have no common factor, so stepping through the forms and the ratios together meets
// every pair of them once.
fn in_rotation(ratios: [Ratio]) -> List<Question> {
  require ratios.size == ratios_per_set
  proved require every j in 0..ratios.size {
    every i in 0..j { ratios[i] < ratios[j] }
  }

  claim result.size == set_size and is_fair(result) and is_spread_out(result)
  claim every form: Form {
    result.count(question => question.form == form) == ratios_per_set
  }

  claim every question in result { ratios.has(question.ratio) }

  List.filled_by(set_size, at => Question {
    form: Form.all[at % form_count],
    ratio: ratios[at % ratios_per_set],
  })
}

// Swaps questions at random, and takes back each swap that would bring two alike too close.
fn shuffle_apart(edit questions: List<Question>, edit rng: Rng) {
  require questions.size == set_size and is_spread_out(questions)
  claim is_permutation(questions, old questions) and is_spread_out(questions)

  for _ in 0..swap_tries {
    var swapped = copy questions
    swapped.swap(rng.below(set_size), rng.below(set_size))
    if is_spread_out(swapped) { questions = swapped }
  }
}

fn is_spread_out(questions: [Question]) -> Bool {
  for later in 0..questions.size {
    for earlier in max(later - form_count, 0)..later {
      if are_too_close(questions, earlier, later) { return false }
    }
  }

  true
}

// Each run of five has every form, so that practice and tiredness fall on them all alike. A ratio
// stays away for at least two questions, so that it can't be copied from the answer before.
fn are_too_close(questions: [Question], earlier: Int, later: Int) -> Bool {
  is_same_run = earlier / form_count == later / form_count
  (questions[earlier].form == questions[later].form and (is_same_run or later - earlier == 1))
    or (questions[earlier].ratio == questions[later].ratio and later - earlier <= 2)
}
