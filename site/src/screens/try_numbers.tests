import test_tabs { css, open_tab }
import ../helpers { budget }
import ../player { finish_known_game, guess, start_known_game, text_of, enter_numbers }

with test_tabs

test "the screen opens from the welcome with an example, and leads back there" {
  tab = open_tab("/")
  tab.click("Try my own numbers")
  expect tab.is_focused(css("h1")) and tab.value("Your numbers").starts_with("Helium: $840\n")
  expect text_of(tab, "#problem") == "" and tab.count(css(".legend")) > 0
  tab.click("Back")
  expect text_of(tab, "h1") == "Which chart fools you?"
}

test "a bad line is refused by its number, with its reason and no charts" {
  (line, reason) = each(
    ("Food: -3", "A number can’t be negative."),
    ("Food: 1,20", "Commas can only group thousands, as in 1,200. Use a point for decimals."),
    ("Food: 0.1234", "A number can have at most three decimals."),
    ("Food: 1,000,000,000,000", "A number has to be below a trillion."),
    ("Food 3", "Put a colon or a tab between the name and the number."),
    (": 3", "The name is missing."),
    ("Rent: 3", "An earlier line has the same name."),
  )

  tab = open_tab("/")
  enter_numbers(tab, "Rent: 5\n\n{line}")
  expect text_of(tab, "#problem") == "Line 3: {reason}" and tab.count(css(".chart, .legend")) == 0
  expect tab.attribute("Your numbers", "aria-invalid") == "true"

  tab.type("Your numbers", "Rent: 5\n\nFood: 3")
  expect text_of(tab, "#problem") == "" and tab.count(css(".legend")) > 0
}

test "too few values, too many and all zeros are refused" {
  (text, reason) = each(
    ("", "Give at least 2 values, each on its own line."),
    ("Rent: 5", "Give at least 2 values, each on its own line."),
    ("A:1\nB:2\nC:3\nD:4\nE:5\nF:6\nG:7\nH:8\nI:9", "Give at most 8 values. There are 9 here."),
    ("A: 0\nB: 0", "At least one number has to be above zero."),
  )

  tab = open_tab("/")
  enter_numbers(tab, text)
  expect text_of(tab, "#problem") == reason and tab.count(css(".chart, .legend")) == 0
}

test "the text is kept through a reload and Start over, even if it's refused or empty" {
  text = each(budget, " Rent: 5\n\nFood 3\n", "")
  tab = finish_known_game()
  enter_numbers(tab, text)
  tab.reload()
  expect tab.value("Your numbers") == text

  tab.click("Back")
  tab.click("Start over")
  tab.click("Erase my guesses")
  tab.reload()
  tab.click("Try my own numbers")
  expect tab.value("Your numbers") == text
}

test "her numbers change nothing in a game, even one that's being played in another tab" {
  trying = open_tab("/")
  enter_numbers(trying, budget)
  playing = start_known_game()
  for at in 0..5 {
    (saved, shown) = (playing.stored(:local, "game"), playing.screen())
    trying.type("Your numbers", "A: {at}\nB: 7")
    expect playing.stored(:local, "game") == saved and playing.screen() == shown
    guess(playing, 50)
    expect trying.value("Your numbers") == "A: {at}\nB: 7"
  }

  trying.click("Back")
  expect trying.is_visible("Chart 6 of 30")
}

test "two tabs share the text" {
  (first, second) = (open_tab("/"), open_tab("/"))
  enter_numbers(first, budget)
  second.click("Try my own numbers")
  expect second.value("Your numbers") == budget
  second.type("Your numbers", "A: 1\nB: 2")
  expect first.value("Your numbers") == "A: 1\nB: 2"
}

test "the screen follows her typing when nothing can be saved, and says so" {
  tab = open_tab("/")
  tab.set_storage_full(true)
  enter_numbers(tab, "A: 1\nB: 4")
  expect tab.texts(css(".percentage"))[..2] == ["25%", "100%"]
  expect tab.is_visible("Your changes couldn't be saved on this device.")
}
