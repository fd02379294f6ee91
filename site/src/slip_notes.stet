// What the page says about guesses that are struck out as slips.
import ./deck { Ratio }

pub const no_strike_left = "You can strike out at most two guesses."

pub fn struck(strike_count: Int) -> Text? {
  if strike_count == 0 { return none }
  "{strike_count.with_noun("guess struck out as a slip", "guesses struck out as slips")}."
}

pub fn left_out(ratios: [Ratio]) -> Text {
  "The charts at {ratios.map(ratio => "{ratio}%").join(" and ")} are left out of all five forms."
}
