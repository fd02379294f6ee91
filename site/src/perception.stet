// Models how the player sees a form, by Stevens's power law: a value that's a share `s` of the
// largest looks like `s` to some power. A power below 1 swells small values, and one above 1
// shrinks them.
import ./answers { Answer }
import ./deck { Ratio }
import ./ledger { Ledger }

// Powers from 0.2 to 4 are tried, a hundredth at a time.
const least_hundredths = 20
const most_hundredths = 400

// A bend is only called steady if it accounts for at least this share of the squared misses. The
// fewer guesses there are, the more of them a curve can fit by luck.
table steady_share(guess_count: Size) -> F64 {
  0..=4 => 0.85
  5     => 0.75
  6     => 0.65
  else  => 0.4
}

pub type Lean = exact | unsteady | swells | shrinks

pub data Eye { power: F64, lean: Lean }

// Finds the power whose curve passes closest to these guesses, by least squares.
pub fn fit(answers: [Answer]) -> Eye {
  var power = 1.0
  for hundredths in least_hundredths..=most_hundredths {
    tried = power_of(hundredths)
    if misfit(answers, tried) < misfit(answers, power) { power = tried }
  }

  Eye { power, lean: lean(answers, power) }
}

fn power_of(hundredths: Int) -> F64 { F64(hundredths) / 100.0 }

fn lean(answers: [Answer], power: F64) -> Lean {
  if answers.all(answer => answer.miss() == 0) { return :exact }

  // A fit that ran out of powers to try hasn't found the curve.
  if power <= power_of(least_hundredths) or power >= power_of(most_hundredths) { return :unsteady }

  most_unexplained = (1.0 - steady_share(answers.size)) * misfit(answers, 1.0)
  if misfit(answers, power) > most_unexplained { return :unsteady }
  if power < 1.0 { :swells } else { :shrinks }
}

fn misfit(answers: [Answer], power: F64) -> F64 {
  answers.sum(answer => (bend(F64(answer.question.ratio), power) - F64(answer.guess)).powi(2))
}

fn bend(percent: F64, power: F64) -> F64 { 100.0 * (percent / 100.0).pow(power) }

pub fn Eye.has_steady_bend(self) -> Bool { @lean is :swells | :shrinks }

// What a true percentage looks like.
pub fn Eye.sees(self, percent: Int) -> F64 { bend(F64(percent), @power) }

pub fn Eye.sees_whole(self, percent: Int) -> Int { @sees(percent).round().to_int_clamped(0, 100) }

// The accounts as they look. The larger marked value is the yardstick, so it stays as it is.
pub fn Eye.redraw(self, ledger: Ledger) -> Ledger {
  claim never panics
  claim result == Ledger { ..ledger, amounts: result.amounts }
  claim result.amounts[ledger.larger] == ledger.amounts[ledger.larger]

  // The smaller is drawn at exactly the percentage that the eye sees, which is what its tag says.
  claim every ratio: Ratio {
    if ledger.shows(ratio) { result.shows(@sees_whole(ratio)) }
  }

  // The unmarked values are bent along the same curve.
  spec larger = ledger.amounts[ledger.larger]
  claim every entry, amount in ledger.amounts {
    entry == ledger.larger
      or result.amounts[entry] * 100 == larger * @sees_whole(100 * amount / larger)
  }

  yardstick = ledger.amounts[ledger.larger]
  var amounts = copy ledger.amounts
  for entry, amount in ledger.amounts {
    if entry == ledger.larger { continue }
    amounts[entry] = @sees_whole(100 * amount / yardstick) * yardstick / 100
  }

  Ledger { ..ledger, amounts }
}

// The answer whose ratio this eye bends furthest, which makes the plainest example.
pub fn Eye.best_example(self, answers: [Answer]) -> Answer? {
  answers.max_by(answer => {
    ratio = answer.question.ratio
    ((@sees_whole(ratio) - ratio).abs(), answer.miss().abs())
  })
}
