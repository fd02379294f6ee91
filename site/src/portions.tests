import big
import ./helpers { budget, lines_for, numbers_in }
import ./numbers { Thousandths }

fn portions_in(text: Str) -> List<Portion> { of_numbers(numbers_in(text)) }

fn labels(portions: [Portion]) -> Text { portions.map(it => it.percentage.label()).join(" ") }

test "the budget's portions are in the order typed" {
  portions = portions_in(budget)
  expect portions.map(it => it.name).join(" ") == "Rent Food Wages Travel Stamps Fines"
  expect portions.map(it => it.share) == [1_000_000, 360_000, 960_000, 340_416, 2500, 0]
  expect labels(portions) == "100% 36% 96% 34% <1% 0%"
}

test "halves round up, and only zero shows 0%" {
  expect labels(portions_in("A: 0.499\nB: 0.5\nC: 14.499\nD: 14.5\nE: 99.5\nF: 100\nG: 0"))
    == "<1% 1% 14% 15% 100% 100% 0%"
  expect labels(portions_in("Big: 999,999,999,999.999\nSmall: 0.001")) == "100% <1%"
}

fn bent_labels(text: Str, power: F64) -> Text { labels(bent(numbers_in(text), power)) }

test "a bend starts from the exact share, and never takes a value to 0% or from it" {
  expect bent_labels(budget, 1.5) == "100% 22% 94% 20% <1% 0%"
  expect bent_labels(budget, 0.5) == "100% 60% 98% 58% 5% 0%"
  expect bent_labels("Big: 999,999,999,999.999\nSmall: 0.001", 4.0) == "100% <1%"
  expect bent_labels("Big: 100,000,000\nSmall: 1", 0.2) == "100% 3%"
}

test "a value that's bent to an exact half rounds up, and one just below it rounds down" {
  for percent in 1..=100 {
    for root in [2, 4, 5] {
      half = (2 * percent - 1).pow(root)
      expect bent_labels(lines_for([200.pow(root), half]), 1.0 / F64(root)) == "100% {percent}%"
      if percent > 1 {
        expect bent_labels(lines_for([200.pow(root), half - 1]), 1.0 / F64(root))
          == "100% {percent - 1}%"
      }
    }
  }

  for (largest, power) in [(2, 3.0), (4, 1.5), (16, 0.75), (32, 0.6), (1024, 0.3)] {
    expect bent_labels(lines_for([largest, 1]), power) == "100% 13%"
  }
}

type Hundredths = Int where 20 <= it <= 400

// Whether (amount / largest) ^ (hundredths / 100) is at least part / whole, with no rounding.
fn bends_to(amount: Int, largest: Int, hundredths: Int, part: Int, whole: Int) -> Bool {
  seen = raised(amount, hundredths).mul(raised(whole, 100))
  part <= 0 or seen.compare(raised(largest, hundredths).mul(raised(part, 100))) >= 0
}

fn raised(base: Int, exponent: Int) -> big.Integer { big.Integer.from_int(base).pow(exponent) }

test "a bend agrees with exact arithmetic" (
  a: Thousandths,
  b: Thousandths,
  hundredths: Hundredths,
) {
  (amount, largest) = (min(a, b), max(max(a, b), 1))
  portion = bent(numbers_in(lines_for([amount, largest])), F64(hundredths) / 100.0)[0]
  percent = if portion.percentage is :whole(whole) { whole } else { 0 }
  expect (portion.percentage == :whole(0)) == (amount == 0)
  expect bends_to(amount, largest, hundredths, 2 * percent - 1, 200)
  expect not bends_to(amount, largest, hundredths, 2 * percent + 1, 200)
  expect bends_to(amount, largest, hundredths, portion.share - 1, full_share)
  expect not bends_to(amount, largest, hundredths, portion.share + 1, full_share)
}

test "multiplying the numbers by one factor changes no portion, bent or not" (
  others: [u16; 4],
  factors: (u32, u32),
  hundredths: Hundredths,
) {
  amounts = others.map(it => Int(it)) + [7]
  first = numbers_in(lines_for(amounts.map(it => it * (Int(factors.0) + 1))))
  second = numbers_in(lines_for(amounts.map(it => it * (Int(factors.1) + 1))))
  expect of_numbers(first) == of_numbers(second)
  expect bent(first, F64(hundredths) / 100.0) == bent(second, F64(hundredths) / 100.0)
}
