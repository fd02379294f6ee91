// Plays the page as a person would.
import json
import test_tabs { BrowserTab, css, open_tab }
import ./forms { Form }
import ./game { Game }
import ./ruler

// Writes the save as another tab would, or clears it. A tab that's frozen doesn't hear of that.
pub fn save_text(tab: BrowserTab, text: Str?, is_heard: Bool = true) {
  tab.store(:unsent, "game", text, is_heard: is_heard)
}

pub fn saved_text(tab: BrowserTab) -> Text? { tab.stored(:unsent, "game") }

pub fn save(tab: BrowserTab, game: Game, is_heard: Bool = true) {
  save_text(tab, json.encode(game), is_heard: is_heard)
}

pub fn expect_saved(tab: BrowserTab, game: Game) { expect saved_text(tab) == json.encode(game) }

pub fn open_game(game: Game) -> BrowserTab {
  tab = open_tab("/")
  save(tab, game)
  tab
}

// A game that's waiting for its first guess.
pub fn just_started(seed: u32) -> Game {
  var game = Game(seed)
  game.play()
  game
}

pub fn start() -> BrowserTab {
  tab = open_tab("/")
  tab.click("Test my eyes")
  tab
}

pub fn guess(tab: BrowserTab, percent: Int) {
  tab.type("Your guess", "{percent}")
  tab.press("enter")
}

pub fn text_of(tab: BrowserTab, selector: Str) -> Text { tab.texts(css(selector)).join(" | ") }

// Answers a set. `eye` is given the name of each chart's form, and the ratio that's drawn in it.
pub fn play_set(tab: BrowserTab, eye: fn(Str, Int) -> Int) {
  for _ in 0..30 {
    guess(tab, eye(ruler.form_of(tab, ".chart"), ruler.marked_ratio(tab, ".chart")))
  }
}

// Starts the game whose first set has the ratios 19, 37, 38, 54, 79 and 87.
pub fn start_known_game() -> BrowserTab { open_game(just_started(7)) }

// This player compares balloons by their widths, and has a smaller fault with each other form.
pub fn flawed_eye(form: Str, ratio: Int) -> Int {
  match form {
    "aligned" => if ratio < 50 { ratio + 2 } else { ratio }
    "stacked" => if ratio < 50 { ratio - 6 } else { ratio - 2 }
    "slices" => if ratio < 50 { ratio - 3 } else { ratio + 7 }
    "balloons" => (10.0 * F64(ratio).sqrt()).round().to_int_clamped()
    else => ratio - 10
  }
}

pub fn finish_known_game() -> BrowserTab {
  tab = start_known_game()
  play_set(tab, flawed_eye)
  tab
}

pub const first_ratios = [13, 30, 45, 55, 77, 91]

// Finishes the game of seed 11. Each form, in the usual order, has a list of how many points too
// high its guesses are, from the smallest ratio to the largest.
pub fn finish_too_high(points: [[Int; 6]; 5]) -> BrowserTab {
  tab = open_game(just_started(11))
  play_set(tab, (name, ratio) => {
    form = Form.from_name(name) else panic("there's no such form")
    at = first_ratios.find(ratio) else panic("seed 11 has no such ratio")
    ratio + points[Int(form)][at]
  })

  tab
}

// Each form's misses are all one size. They're too high at 13, 45 and 77, and too low at the
// others.
const steady = [
  [2, -2, 2, -2, 2, -2],
  [4, -4, 4, -4, 4, -4],
  [6, -6, 6, -6, 6, -6],
  [9, -9, 9, -9, 9, -9],
  [12, -12, 12, -12, 12, -12],
]

// Finishes the steady game with some other guesses, each given with its form and ratio.
pub fn finish_steady_but(slips: [(Form, Int, Int)]) -> BrowserTab {
  var points = steady
  for (form, ratio, percent) in slips {
    at = first_ratios.find(ratio) else panic("seed 11 has no such ratio")
    points[Int(form)][at] = percent - ratio
  }

  finish_too_high(points)
}

// `label` is that of a guess in the table, as it is when it isn't struck.
pub fn strike(tab: BrowserTab, label: Str) {
  tab.click(label)
  tab.click("Strike out as a slip")
}

pub fn count_again(tab: BrowserTab, label: Str) {
  tab.click("{label}, struck out")
  tab.click("Count it again")
}

pub fn enter_numbers(tab: BrowserTab, text: Str) {
  tab.click("Try my own numbers")
  tab.type("Your numbers", text)
}
