// Plays the page as a person would.
import json
import test_tabs { BrowserTab, css, open_tab }
import ./forms { Form }
import ./game { Game }
import ./helpers { example_seed, first_ratios, known_seed }
import ./ruler

// Writes the save as another tab would, or clears it. A tab that's frozen doesn't hear of that.
pub fn save_text(tab: BrowserTab, text: Str?, is_heard: Bool = true) {
  tab.store(:unsent, "game", text, is_heard: is_heard)
}

pub fn saved_text(tab: BrowserTab) -> Text? { tab.stored(:unsent, "game") }

pub fn save(tab: BrowserTab, game: Game, is_heard: Bool = true) {
  save_text(tab, json.encode(game), is_heard: is_heard)
}

pub fn expect_saved(tab: BrowserTab, game: Game) { expect saved_text(tab) == json.encode(game) }

pub fn open_game(game: Game) -> BrowserTab {
  tab = open_tab("/")
  save(tab, game)
  tab
}

// A game that's waiting for its first guess.
pub fn just_started(seed: u32) -> Game {
  var game = Game(seed)
  game.play()
  game
}

pub fn start() -> BrowserTab {
  tab = open_tab("/")
  tab.click("Test my eyes")
  tab
}

pub fn guess(tab: BrowserTab, percent: Int) {
  tab.type("Your guess", "{percent}")
  tab.press("enter")
}

pub fn text_of(tab: BrowserTab, selector: Str) -> Text { tab.texts(css(selector)).join(" | ") }

// Answers a set. `eye` is given each chart's form, and the ratio that's drawn in it.
pub fn play_set(tab: BrowserTab, eye: fn(Form, Int) -> Int) {
  for _ in 0..30 {
    guess(tab, eye(ruler.form_of(tab, ".chart"), ruler.marked_ratio(tab, ".chart")))
  }
}

pub fn start_known_game() -> BrowserTab { open_game(just_started(known_seed)) }

// This player compares balloons by their widths, and has a smaller fault with each other form.
pub fn flawed_eye(form: Form, ratio: Int) -> Int {
  match form {
    :aligned => if ratio < 50 { ratio + 2 } else { ratio }
    :stacked => if ratio < 50 { ratio - 6 } else { ratio - 2 }
    :slices => if ratio < 50 { ratio - 3 } else { ratio + 7 }
    :balloons => (10.0 * F64(ratio).sqrt()).round().to_int_clamped()
    :shades => ratio - 10
  }
}

pub fn finish_known_game() -> BrowserTab {
  tab = start_known_game()
  play_set(tab, flawed_eye)
  tab
}

fn index_of(ratio: Int) -> Int {
  first_ratios.find(ratio) else panic("the example game's first set has no such ratio")
}

// Finishes the example game. Each form, in the usual order, has a list of how many points too
// high its guesses are, from the smallest ratio to the largest.
pub fn finish_too_high(points: [[Int; 6]; 5]) -> BrowserTab {
  tab = open_game(just_started(example_seed))
  play_set(tab, (form, ratio) => ratio + points[Int(form)][index_of(ratio)])
  tab
}

// Each form's misses are all one size, so it has no scatter. They go up and down by turns, so it
// has no steady bend either.
const zigzag = [
  [2, -2, 2, -2, 2, -2],
  [4, -4, 4, -4, 4, -4],
  [6, -6, 6, -6, 6, -6],
  [9, -9, 9, -9, 9, -9],
  [12, -12, 12, -12, 12, -12],
]

// Finishes the zigzag game with some other guesses, each given with its form and ratio.
pub fn finish_zigzag_but(slips: [(Form, Int, Int)]) -> BrowserTab {
  var points = zigzag
  for (form, ratio, percent) in slips { points[Int(form)][index_of(ratio)] = percent - ratio }
  finish_too_high(points)
}

pub fn finish_zigzag() -> BrowserTab { finish_too_high(zigzag) }

// `label` is that of a guess in the table, as it is when it isn't struck.
pub fn strike(tab: BrowserTab, label: Str) {
  tab.click(label)
  tab.click("Strike out as a slip")
}

pub fn count_again(tab: BrowserTab, label: Str) {
  tab.click("{label}, struck out")
  tab.click("Count it again")
}

pub fn enter_numbers(tab: BrowserTab, text: Str) {
  tab.click("Try my own numbers")
  tab.type("Your numbers", text)
}
