import test_tabs { css, open_tab }
import ./player { finish_known_game, guess, start, start_known_game }

with test_tabs

test "a paused first set can be thrown away" {
  tab = start()
  guess(tab, 10)
  tab.click("Pause")
  tab.click("Start over")
  tab.click("Erase my guesses")
  tab.click("Test my eyes")
  expect tab.is_visible("Chart 1 of 30")
}

test "random steps break neither the quiz nor the results" {
  set_time_limit(120s)
  start().run_random_steps(60)
  finish_known_game().run_random_steps(60)
}

test "every screen fits a small phone" {
  set_time_limit(120s)
  tab = open_tab("/")
  tab.resize(360, 640)
  expect not tab.overflows_horizontally(css("html"))

  tab.click("Test my eyes")
  for _ in 0..30 {
    expect not tab.overflows_horizontally(css("html"))
    button = tab.bounding_box(css("form .primary"))
    expect button.y + button.height <= 640.0
    guess(tab, 100)
  }

  expect not tab.overflows_horizontally(css("html"))
  expect not tab.overflows_horizontally(css(".guesses"))
}

test "a chart's labels stay inside it, and no tag covers a name" {
  set_time_limit(120s)
  tab = start_known_game()
  tab.resize(360, 640)
  for _ in 0..30 {
    frame = tab.bounding_box(css(".chart"))
    (names, tags) = (tab.bounding_boxes(css(".name")), tab.bounding_boxes(css(".tag")))
    expect names.size == 6 and tags.size == 2
    for box in names + tags {
      expect frame.x <= box.x and box.x + box.width <= frame.x + frame.width
      expect frame.y <= box.y and box.y + box.height <= frame.y + frame.height
    }

    expect not tags.any(tag => names.any(name => name.overlaps(tag)))
    guess(tab, 50)
  }
}
