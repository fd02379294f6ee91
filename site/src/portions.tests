import ./helpers { budget }

fn portions_in(text: Str) -> List<Portion> { of_numbers(numbers.parse(text)) }

fn labels(portions: [Portion]) -> Text { portions.map(it => it.percentage.label()).join(" ") }

test "the budget's portions are in the order typed" {
  portions = portions_in(budget)
  expect portions.map(it => it.name).join(" ") == "Rent Food Wages Travel Stamps Fines"
  expect portions.map(it => it.share) == [1_000_000, 360_000, 960_000, 340_416, 2500, 0]
  expect labels(portions) == "100% 36% 96% 34% <1% 0%"
}

test "halves round up, and only zero shows 0%" {
  expect labels(portions_in("A: 0.499\nB: 0.5\nC: 14.499\nD: 14.5\nE: 99.5\nF: 100\nG: 0"))
    == "<1% 1% 14% 15% 100% 100% 0%"
  expect labels(portions_in("Big: 999,999,999,999.999\nSmall: 0.001")) == "100% <1%"
}
