import json
import test_tabs { css, open_blank_tab, open_tab }
import ../forms { Form }
import ../game { Game, Guess }
import ../helpers { known_seed }
import ../player { guess, just_started, save, saved_text, start, start_known_game, text_of }
import ../ruler

with test_tabs

test "as they're drawn, all five forms ask about the same six ratios" {
  tab = start()
  var drawn = Map<Form, List<Int>>()
  for _ in 0..30 {
    drawn.get_or_insert(ruler.form_of(tab, ".chart"), []).push(ruler.marked_ratio(tab, ".chart"))
    guess(tab, 50)
  }

  ratios = drawn.values()[0].sorted()
  expect drawn.size == 5 and Set.of(ratios).size == 6
  for _, asked in drawn { expect asked.sorted() == ratios }
}

test "the question names the two marked values, and the smaller has the question mark" {
  tab = start()
  for _ in 0..10 {
    names = tab.texts(css(".name.marked"))
    sizes = ruler.sizes(tab, ".chart", ".mark.marked")
    (smaller, larger) = if sizes[0] < sizes[1] { (0, 1) } else { (1, 0) }
    expect text_of(tab, "h1") == "Count {names[larger]} as 100%. What about {names[smaller]}?"
    expect tab.texts(css(".tag"))[smaller] == "?" and tab.texts(css(".tag"))[larger] == "100%"
    guess(tab, 50)
  }
}

test "on a phone, the question is as tall with long names as with short ones" {
  set_time_limit(120s)
  tab = start_known_game()
  tab.resize(each(360, 390), 640)
  height = tab.bounding_box(css("h1")).height
  for _ in 0..29 {
    guess(tab, 50)
    expect tab.bounding_box(css("h1")).height.is_near(height, 0.5)
  }
}

test "the player is told that balloons go by area, and that white is zero" {
  tab = start()
  var hints = Map<Form, Text>()
  for _ in 0..5 {
    hints[ruler.form_of(tab, ".chart")] = text_of(tab, "hgroup p")
    guess(tab, 50)
  }

  expect hints.get(:balloons) == "Compare their areas, not their widths."
  expect hints.get(:shades) == "Compare how dark they are. White is zero."
}

test "the slider, the field and the chart's tag agree, and start empty for each chart" {
  tab = start()
  tab.type("Slide to your guess", "37")
  expect tab.value("Your guess") == "37" and text_of(tab, ".tag.smaller") == "37%"
  tab.type("Your guess", "64%")
  expect tab.value("Slide to your guess") == "64"
  tab.click("Next")
  expect tab.is_visible("Chart 2 of 30") and tab.count(css(".answered")) == 1
  expect tab.value("Your guess") == "" and tab.value("Slide to your guess") == "0"
  expect tab.is_focused("Your guess")
}

test "an empty or mistyped guess isn't taken" {
  tab = start()
  advice = "Use a whole number from 0 to 100."
  tab.press("enter")
  expect tab.is_disabled("Next") and not tab.is_visible(advice)
  tab.type("Your guess", each("140", "0.4", "half"))
  tab.press("enter")
  expect tab.is_visible(advice) and tab.is_visible("Chart 1 of 30")
}

test "a double click on Next answers one chart" {
  tab = start()
  tab.type("Your guess", "40")
  tab.double_click("Next")
  expect tab.is_visible("Chart 2 of 30")
}

test "Back brings back the same chart, with its guess" {
  tab = start()
  expect tab.is_disabled("Back")
  before = ruler.sizes(tab, ".chart", ".mark")
  guess(tab, 41)
  tab.type("Your guess", "9")
  tab.click("Back")
  expect tab.is_visible("Chart 1 of 30") and tab.value("Your guess") == "41"
  expect ruler.sizes(tab, ".chart", ".mark") == before
}

test "changing an earlier guess keeps the ones after it" {
  tab = start()
  for percent in [11, 22, 33, 44] { guess(tab, percent) }
  for _ in 0..3 { tab.click("Back") }
  guess(tab, 25)
  for kept in ["33", "44"] {
    expect tab.value("Your guess") == kept
    tab.press("enter")
  }

  expect tab.is_visible("Chart 5 of 30") and tab.value("Your guess") == ""
}

test "a guess that she has gone back to outlasts a reload and a pause" {
  tab = start()
  guess(tab, 41)
  tab.click("Back")
  tab.reload()
  expect tab.is_visible("Chart 1 of 30") and tab.value("Your guess") == "41"
  tab.click("Pause")
  expect tab.is_visible("1 of 30 answered")
  tab.click("Carry on")
  expect tab.is_visible("Chart 1 of 30") and tab.value("Your guess") == "41"
}

type Move = send(Guess) | back | type_unsent(Guess) | pause | reload | open_another_tab

test "whatever she does, each chart keeps the last guess that was sent for it" (moves: [Move; 10]) {
  set_time_limit(120s)
  var tab = start_known_game(), sent: List<Int> = [11, 22], at = 2
  for percent in sent { guess(tab, percent) }
  for move in moves {
    match move {
      :send(percent) => {
        guess(tab, percent)
        if at < sent.size { sent[at] = percent } else { sent.push(percent) }
        at += 1
      }
      :back => {
        if at == 0 { continue }
        tab.click("Back")
        at -= 1
      }
      :type_unsent(percent) => {
        tab.type("Your guess", "{percent}")
        continue
      }
      :pause => {
        tab.click("Pause")
        tab.click(css(".primary"))
      }
      :reload => tab.reload()
      :open_another_tab => tab = open_tab("/")
    }

    expect text_of(tab, ".count") == "Chart {at + 1} of 30"
    expect tab.value("Your guess") == if at < sent.size { "{sent[at]}" } else { "" }
    expect tab.count(css(".answered")) == sent.size
    saved = json.decode<Game>(saved_text(tab) else "")
    expect saved.seed == known_seed and saved.guesses == sent
  }
}

test "a pause and a reload both keep the player's place" {
  tab = start()
  guess(tab, 10)
  guess(tab, 20)
  before = ruler.sizes(tab, ".chart", ".mark")
  tab.reload()
  tab.click("Pause")
  expect tab.is_visible("2 of 30 answered")
  tab.click("Carry on")
  expect tab.is_visible("Chart 3 of 30") and ruler.sizes(tab, ".chart", ".mark") == before
}

test "a guess that's half made in one tab is dropped when another tab moves on" {
  first = start()
  second = open_tab("/")
  second.type("Your guess", "77")
  guess(first, 10)
  expect second.is_visible("Chart 2 of 30") and second.value("Your guess") == ""
}

test "a guess doesn't land on a game that another tab has just started" {
  tab = start()
  save(tab, just_started(1), is_heard: false)
  guess(tab, 10)
  expect tab.is_visible("Chart 1 of 30")
}

test "the game can be played when nothing can be saved" {
  tab = open_tab("/")
  tab.set_storage_full(true)
  tab.click("Test my eyes")
  guess(tab, 10)
  guess(tab, 20)
  expect tab.is_visible("Chart 3 of 30")
}

test "on a touch screen, the field doesn't take the focus" {
  tab = open_blank_tab()
  tab.add_touch_screen()
  tab.visit("/")
  tab.tap("Test my eyes")
  expect not tab.is_focused("Your guess")
  tab.type("Slide to your guess", "30")
  tab.tap("Next")
  expect tab.is_visible("Chart 2 of 30") and not tab.is_focused("Your guess")
}

test "a press in the middle of the slider guesses 50" {
  tab = start()
  track = tab.bounding_box("Slide to your guess")
  tab.point_at("Slide to your guess", track.width / 2.0, track.height / 2.0)
  tab.pointer_down()
  tab.pointer_up()
  expect tab.value("Your guess") == "50"
  tab.press("enter")
  expect tab.is_visible("Chart 2 of 30") and tab.value("Slide to your guess") == "0"
}

test "no words or labels give a chart's answer away" {
  tab = start_known_game()
  for count in 1..=30 {
    digits = tab.screen().bytes.map(byte => if byte.is_digit() { byte } else { ' ' })
    numbers = digits.words().list().map(word => word.utf8_lossy())
    expect Set.of(numbers) == Set.of<Text>(["{count}", "30", "0", "100"])
    expect tab.count(css(".quiz :is(title, desc, [title])")) == 0

    form = ruler.form_of(tab, ".chart")
    (smaller, larger) = (text_of(tab, "h1 .smaller"), text_of(tab, "h1 .larger"))
    expect tab.name_of(css(".chart")) == "{form.title}, with {smaller} and {larger} marked"
    guess(tab, 50)
  }
}

test "two players get different charts" {
  ratios = ["hers", "his"].map(browser => {
    tab = open_tab("/", browser: browser)
    tab.click("Test my eyes")
    ruler.percentages(ruler.sizes(tab, ".chart", ".mark"))
  })

  expect ratios[0] != ratios[1]
}
