// Turns the player's own numbers into shares of the largest, which is all that her charts show.
import ./numbers { Numbers, Value }
import ./scaling { is_scaled, scale_keeps_order }

// The share of the largest value. It's large so that rounding can't add up round a pie.
pub const full_share = 1_000_000

pub type Share = Int where 0 <= it <= full_share
pub type Percentage = whole(Int) | under_one

// A value's mark is drawn from its `share`, and its label from its `percentage`.
pub data Portion { name: Text, share: Share, percentage: Percentage }

pub fn Percentage.label(self) -> Text {
  match self {
    :whole(percent) => "{percent}%"
    :under_one => "<1%"
  }
}

pub fn of_numbers(numbers: Numbers) -> List<Portion> {
  claim result.size == numbers.values.size
  claim every at, value in numbers.values { is_portion_of(result[at], value, numbers.largest()) }

  largest = numbers.largest()
  numbers.values.map(value => Portion {
    name: value.name,
    share: Share(i128(value.amount) * full_share / largest),
    percentage: percentage(value, (200 * value.amount + largest) / (2 * largest)),
  })
}

// The share is rounded down, and the percentage is the nearest, with halves rounded up.
spec fn is_portion_of(portion: Portion, value: Value, largest: Int) -> Bool {
  portion.name == value.name
    and 0 <= value.amount * full_share - portion.share * largest < largest
    and match portion.percentage {
      :under_one => 0 < 200 * value.amount < largest
      :whole(percent) => (percent == 0) == (value.amount == 0)
        and -largest < 2 * (percent * largest - 100 * value.amount) <= largest
    }
}

// Her charts look the same in dollars as in cents.
pub proof fn scale_changes_no_portion(a: Numbers, b: Numbers, times: Int, over: Int) {
  require is_scaled(a, b, times, over)
  claim of_numbers(a) == of_numbers(b)

  prove b.largest() * over == a.largest() * times
  prove every at in 0..a.values.size { of_numbers(a)[at] == of_numbers(b)[at] } by {
    same_portion(
      of_numbers(a)[at],
      of_numbers(b)[at],
      a.values[at],
      b.values[at],
      a.largest(),
      b.largest(),
      times,
      over,
    )
  }
}

proof fn same_portion(
  p: Portion,
  q: Portion,
  a: Value,
  b: Value,
  a_largest: Int,
  b_largest: Int,
  times: Int,
  over: Int,
) {
  require is_portion_of(p, a, a_largest) and is_portion_of(q, b, b_largest) and a.name == b.name
  require times > 0 and over > 0
  require b.amount * over == a.amount * times and b_largest * over == a_largest * times
  claim p == q

  // Each rounding lies between two bounds, and the scaled value lies between the same two.
  (from, to) = ((a.amount, a_largest), (b.amount, b_largest))
  scale_keeps_order(from, to, times, over, full_share, p.share)
  scale_keeps_order(from, to, times, over, full_share, p.share + 1)
  percent = if p.percentage is :whole(whole) { whole } else { 0 }
  scale_keeps_order(from, to, times, over, 200, 2 * percent - 1)
  scale_keeps_order(from, to, times, over, 200, 2 * percent + 1)
}

// An exact half can come out just under in floating point, as the root of 2.1025% does. This much
// makes up for that.
const float_error = 1e-13

// The numbers as they look to an eye with this power. Nothing is rounded until they've been bent.
pub fn bent(numbers: Numbers, power: F64) -> List<Portion> {
  largest = F64(numbers.largest())
  numbers.values.map(value => {
    seen = (F64(value.amount) / largest).pow(power)
    Portion {
      name: value.name,
      share: Share(nearest(F64(full_share) * seen)),
      percentage: percentage(value, nearest(100.0 * seen + float_error)),
    }
  })
}

fn nearest(x: F64) -> Int { x.round().to_int() else panic("a share isn't a number") }

fn percentage(value: Value, rounded: Int) -> Percentage {
  if rounded == 0 and value.amount > 0 { :under_one } else { :whole(rounded) }
}
