// Makes up a page of the balloon seller's accounts, in which two values have a given ratio.
import random { Rng }
import ./deck { Ratio }

pub const entry_count = 6
pub const max_amount = 1000

pub type Amount = Int where 0 <= it <= max_amount
pub type Entry = Int where 0 <= it < entry_count

// A topic's entries fall into two groups of three, which stacked bars draw as two stacks.
pub table Topic | title: Str                | names: [Str; 6]                                        | groups: [Str; 2] {
  days          | "Balloons sold, by day"   | ["Mon", "Tue", "Wed", "Thu", "Fri", "Sat"]             | ["Early week", "Late week"]
  months        | "Takings, by month"       | ["March", "April", "May", "June", "July", "August"]    | ["Spring", "Summer"]
  losses        | "Balloons lost, by cause" | ["Cats", "Thorns", "Hugs", "Gusts", "Knots", "Babies"] | ["Popped", "Escaped"]
  animals       | "Balloon animals twisted" | ["Dogs", "Rabbits", "Mice", "Swans", "Tigers", "Snakes"] | ["Tame", "Wild"]
  costs         | "Where the money went"    | ["Helium", "Rubber", "String", "Permit", "Cart", "Cake"] | ["Stock", "Upkeep"]
  pitches       | "Customers, by pitch"     | ["Market", "Station", "Zoo", "Pier", "Beach", "Funfair"] | ["Town", "Seaside"]
}

// `smaller` and `larger` are the two marked entries. The larger is in whole hundreds, so that any
// whole percentage of it can be drawn with no rounding.
pub data Ledger { topic: Topic, amounts: [Amount; 6], smaller: Entry, larger: Entry }
  where smaller != larger and amounts[larger] > 0 and amounts[larger] % 100 == 0

// The smaller marked value is exactly this percentage of the larger, with no rounding.
pub spec fn Ledger.shows(self, percent: Int) -> Bool {
  @amounts[@smaller] * 100 == @amounts[@larger] * percent
}

pub fn make_up(ratio: Ratio, edit rng: Rng) -> Ledger {
  claim never panics
  claim result.shows(ratio)
  claim 0 < result.amounts[result.smaller] < result.amounts[result.larger]
  claim every amount in result.amounts { amount <= result.amounts[result.larger] }

  // The size of one percent varies, so that a ratio that returns isn't drawn at the same size.
  one_percent = rng.between(7, 10)
  var amounts: [Amount; 6] = [0; 6]
  for edit amount in amounts { amount = rng.between(30, 85) * one_percent }

  // One mark goes in each stack, above its floor. So the two are never neighbors in any form.
  (left, right) = (rng.between(1, 2), rng.between(4, 5))
  (smaller, larger) = if rng.below(2) == 0 { (left, right) } else { (right, left) }
  amounts[smaller] = ratio * one_percent
  amounts[larger] = 100 * one_percent
  Ledger { topic: Topic.all[rng.below(Topic.all.size)], amounts, smaller, larger }
}

pub fn Ledger.name(self, entry: Entry) -> Str { @topic.names[entry] }

pub fn Ledger.is_marked(self, entry: Entry) -> Bool { entry == @smaller or entry == @larger }
