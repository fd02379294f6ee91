import random
import ./deck { Ratio }
import ./game { Guess }
import ./helpers { answers_for, example_seed }

fn eye_for(pairs: [(Int, Int)]) -> Eye { fit(answers_for(:balloons, pairs)) }

test "comparing widths in place of areas is a power of one half" {
  expect eye_for([(16, 40), (25, 50), (49, 70), (81, 90)]) == Eye { power: 0.5, lean: :swells }
}

test "guessing the square of each ratio is a power of two" {
  expect eye_for([(20, 4), (50, 25), (70, 49), (90, 81)]) == Eye { power: 2.0, lean: :shrinks }
}

test "misses that go both ways are no steady lean, and no misses are no bend at all" {
  expect eye_for([(20, 28), (30, 22), (60, 69), (70, 62)]).lean == :unsteady
  expect eye_for([(20, 20), (60, 60)]) == Eye { power: 1.0, lean: :exact }
}

test "always guessing 0 or 100 gives the furthest bend each way, which isn't steady" {
  expect eye_for([(20, 0), (60, 0)]) == Eye { power: 4.0, lean: :unsteady }
  expect eye_for([(20, 100), (60, 100)]) == Eye { power: 0.2, lean: :unsteady }
}

test "a power at either end isn't steady however well it fits, and the next one in is" {
  expect eye_for([(10, 63), (13, 66), (30, 79), (45, 85)]) == Eye { power: 0.2, lean: :unsteady }
  expect eye_for([(10, 62), (13, 65), (30, 78), (45, 85)]) == Eye { power: 0.21, lean: :swells }
  expect eye_for([(30, 1), (45, 4), (55, 9), (77, 35)]) == Eye { power: 4.0, lean: :unsteady }
  expect eye_for([(30, 1), (45, 4), (69, 23), (77, 35)]) == Eye { power: 3.99, lean: :shrinks }
}

test "a redrawing bends every amount, and leaves the yardstick" {
  ledger = Ledger { topic: :days, amounts: [288, 200, 512, 392, 800, 648], smaller: 1, larger: 4 }
  expect Eye { power: 0.5, lean: :swells }.redraw(ledger).amounts == [480, 400, 640, 560, 800, 720]
  expect Eye { power: 1.0, lean: :exact }.redraw(ledger) == ledger
}

test "whatever was guessed, a redrawing shows the ratio that the eye sees" (
  pairs: [(Ratio, Guess); 6],
  seed: u32,
  ratio: Ratio,
) {
  eye = eye_for(pairs.map(((asked, guess)) => (Int(asked), Int(guess))))
  var rng = random.new(seed)
  seen = eye.redraw(ledger.make_up(ratio, edit rng))
  expect 100 * seen.amounts[seen.smaller] == eye.sees_whole(ratio) * seen.amounts[seen.larger]
}

test "the example is the ratio that's bent furthest" {
  answers = answers_for(:balloons, [(81, 20), (25, 50), (49, 70)])
  expect Eye { power: 0.5, lean: :swells }.best_example(answers)?.question.ratio == 25
}

type Hundredths = Int where 20 <= it <= 400

test "a redrawing never turns two values round, and a perfect eye changes nothing" (
  hundredths: Hundredths,
  seed: u32,
  ratio: Ratio,
) {
  var rng = random.new(seed)
  drawn = ledger.make_up(ratio, edit rng)
  expect Eye { power: 1.0, lean: :exact }.redraw(drawn) == drawn

  seen = Eye { power: F64(hundredths) / 100.0, lean: :unsteady }.redraw(drawn)
  for a in 0..6 {
    for b in 0..6 {
      if drawn.amounts[a] <= drawn.amounts[b] { expect seen.amounts[a] <= seen.amounts[b] }
    }
  }
}

fn squared_misses(pairs: [(Int, Int)], power: F64) -> F64 {
  pairs.sum(
    ((ratio, guess)) => (100.0 * (power * (F64(ratio) / 100.0).ln()).exp() - F64(guess)).powi(2)
  )
}

// The rule as README.md gives it.
fn expect_earned_lean(pairs: [(Int, Int)], eye: Eye) {
  if pairs.all(((ratio, guess)) => guess == ratio) {
    expect eye.lean == :exact
    return
  }

  percent = 100.0 - 100.0 * squared_misses(pairs, eye.power) / squared_misses(pairs, 1.0)
  needed = match pairs.size {
    4 => 85.0
    5 => 75.0
    6 => 65.0
    else => 40.0
  }

  is_at_an_end = eye.power.to_fixed(2) is "0.20" | "4.00"
  match eye.lean {
    :exact => panic("a guess missed")
    :unsteady => expect is_at_an_end or percent < needed + 0.000001
    :swells => expect not is_at_an_end and percent > needed - 0.000001 and eye.sees(50) > 50.0
    :shrinks => expect not is_at_an_end and percent > needed - 0.000001 and eye.sees(50) < 50.0
  }
}

test "no other power fits better, and a lean is only named if the curve earns it" (
  asked: [(Ratio, Guess); 6],
  other: Hundredths,
) {
  pairs = asked.map(((ratio, guess)) => (Int(ratio), Int(guess)))
  eye = eye_for(pairs)
  expect squared_misses(pairs, eye.power) <= squared_misses(pairs, F64(other) / 100.0) + 0.000001
  expect_earned_lean(pairs, eye)
}

test "a single miss of one point isn't exact" {
  expect eye_for([(20, 20), (40, 41), (60, 60), (80, 80)]).lean == :unsteady
}

// The ratios of the example game's first few sets, with the lowest first.
fn ratios_of(sets: Int) -> List<Int> {
  deck.deal_sets(example_seed, sets)
    .filter(it => it.form == :aligned)
    .map(it => Int(it.ratio))
    .sorted()
}

// The guesses of a player who sees this power, and has normal noise of 6 points.
fn noisy_pairs(ratios: [Int], power: F64, edit rng: random.Rng) -> List<(Int, Int)> {
  ratios.map(ratio => {
    seen = 100.0 * (F64(ratio) / 100.0).pow(power)
    (ratio, (seen + 6.0 * rng.normal()).round().to_int_clamped(0, 100))
  })
}

// With this much noise, bends of these sizes fall on both sides of the line.
test "each number of guesses has its own share to reach" {
  (sets, left_out, power) = (each(1, 2, 3), each(0, 1, 2), each(0.8, 1.25))
  ratios = ratios_of(sets)[left_out..].list()
  var rng = random.new(1)
  for _ in 0..200 {
    pairs = noisy_pairs(ratios, power, edit rng)
    expect_earned_lean(pairs, eye_for(pairs))
  }
}

test "however many guesses count, luck is a steady bend less than one time in 20" {
  set_time_limit(120s)
  (sets, left_out) = (each(1, 2, 3), each(0, 1, 2))
  ratios = ratios_of(sets)[left_out..].list()
  var rng = random.new(1)
  eyes = List.filled_by(1000, _ => eye_for(noisy_pairs(ratios, 1.0, edit rng)))
  expect eyes.count(eye => eye.has_steady_bend()) < 50
}

test "however many guesses count, going by width is found at least four times in five" {
  (sets, left_out) = (each(1, 2, 3), each(0, 1, 2))
  ratios = ratios_of(sets)[..6 * sets - left_out].list()
  var rng = random.new(1)
  eyes = List.filled_by(100, _ => eye_for(noisy_pairs(ratios, 0.5, edit rng)))
  expect eyes.count(eye => eye.lean == :swells) >= 80
}

// README.md gives these figures.
test "luck alone gives some form a steady bend in about one game of 30 charts in eight" {
  set_time_limit(120s)
  (sets, left_out, expected) = each((1, 0, 255), (1, 2, 235), (2, 0, 210), (3, 0, 40))
  ratios = ratios_of(sets)[left_out..].list()
  var rng = random.new(1), lucky_games = 0
  for _ in 0..2000 {
    eyes = List.filled_by(5, _ => eye_for(noisy_pairs(ratios, 1.0, edit rng)))
    if eyes.any(eye => eye.has_steady_bend()) { lucky_games += 1 }
  }

  expect lucky_games == expected
}
