import ./helpers { budget, lines_for, numbers_in }

fn gaps_in(text: Str, error: Size) -> List<Text> {
  fine_gaps(numbers_in(text), error).map(gap => "{gap.larger.name}-{gap.smaller.name}")
}

// Wages is 4% below Rent, and Travel 5.44% below Food.
test "a gap is measured against the larger of its own two values, and may equal the error" {
  expect gaps_in(budget, 39) == []
  expect gaps_in(budget, 40) == ["Rent-Wages"] and gaps_in(budget, 54) == ["Rent-Wages"]
  expect gaps_in(budget, 55) == ["Rent-Wages", "Food-Travel"]
}

test "equal values have no gap, and are taken in the order typed" {
  expect gaps_in("C: 98\nA: 100\nB: 98", 20) == ["A-C"]
  expect gaps_in("D: 99\nB: 100\nC: 99\nA: 100\nE: 98", 20) == ["A-D", "C-E"]
  expect gaps_in("A: 5\nB: 5\nC: 0\nD: 0", 999) == []
}

test "it goes by the numbers as typed, down to the last thousandth" {
  expect gaps_in("C: 97.999\nA: 100\nB: 97.999", 20) == []
  expect gaps_in("A: 999,999,999,999.95\nB: 979,999,999,999.951", 20) == ["A-B"]
  expect gaps_in("A: 999,999,999,999.95\nB: 979,999,999,999.95", 20) == []
  expect gaps_in("A: 999,999,999,999.999\nB: 999,999,999,999.998", 0) == []
}

// There are few amounts to choose from, so that ties and exact limits come up.
type Small = Int where 0 <= it <= 20
type Smalls = List<Small> where 1 <= it.size <= 7
type Points = Int where 0 <= it <= 100

test "the gaps are those of a plain model, at any scale" (
  others: Smalls,
  points: Points,
  factor: u32,
) {
  amounts = others.map(it => Int(it)) + [10]
  var expected = List<Text>(), above: Int? = none
  for amount in reverse 0..=20 {
    for at in 0..amounts.size {
      if amounts[at] != amount { continue }
      if above is some(larger) and amounts[larger] != amount {
        if 100 * amount >= (100 - points) * amounts[larger] {
          expected.push("Item {larger + 1}-Item {at + 1}")
        }
      }

      above = at
    }
  }

  expect gaps_in(lines_for(amounts), 10 * points) == expected
  expect gaps_in(lines_for(amounts.map(it => it * (Int(factor) + 1))), 10 * points) == expected
}
