// Turns amounts into the sizes of marks. Every chart takes its proportions from here.
import ./ledger { Amount, max_amount }

// A stretch along a chart's axis, or round a pie, in the accounts' own units.
pub data Span { from: Int, to: Int }

pub fn Span.length(self) -> Int { @to - @from }

pub fn Span.middle(self) -> F64 { F64(@from + @to) / 2.0 }

pub fn Span.with_length(self, length: Amount) -> Span { Span { from: @from, to: @from + length } }

pub fn bar(amount: Size) -> Span {
  claim result.from == 0 and result.to == amount

  Span { from: 0, to: amount }
}

// Lays amounts end to end, as the parts of a stacked bar or the slices of a pie.
pub fn stack(amounts: [Int]) -> List<Span> {
  claim result.size == amounts.size
  claim every at in 0..result.size { result[at].to - result[at].from == amounts[at] }
  claim if result.size > 0 { result[0].from == 0 }
  claim every at in 1..result.size { result[at].from == result[at - 1].to }

  var spans = List<Span>(), reached = 0
  for amount in amounts {
    spans.push(Span { from: reached, to: reached + amount })
    reached += amount
  }

  spans
}

// The radius of a balloon that stands for the `full` amount. It's large so that rounding can't be
// seen.
pub const full_radius = 10_000

pub fn balloon_radius(amount: Size, full: Size = max_amount) -> Int {
  require full > 0

  // Its area is to a full balloon's as its amount is to the greatest, with the radius rounded down.
  claim result >= 0
  claim result * result * full <= full_radius * full_radius * amount
  claim (result + 1) * (result + 1) * full > full_radius * full_radius * amount

  (full_radius * full_radius * amount / full).isqrt()
}

// A color in CIELAB, where equal steps are meant to look equal.
pub data Shade { lightness: F64, green_to_red: F64, blue_to_yellow: F64 }

// Zero is white, and an amount lies that far along the straight line from white to dark blue.
pub fn shade(amount: Size, full: Size = max_amount) -> Shade {
  share = F64(amount) / F64(full)
  Shade {
    lightness: 100.0 - 85.0 * share,
    green_to_red: 4.0 * share,
    blue_to_yellow: -28.0 * share,
  }
}
