import test_tabs { css, open_tab }
import ../player { guess, start_known_game }
import ../ruler { number, numbers, percentages, sizes }

with test_tabs

// The first screen draws the amounts 620, 400, 760, 480, 1000 and 700 in every form.

test "every form draws the same amounts in the same proportions" {
  form = each(Form.all)
  tab = open_tab("/")
  chart = ".form-{form.name}"
  expect percentages(sizes(tab, chart, ".mark")) == [62, 40, 76, 48, 100, 70]
  expect percentages(sizes(tab, chart, ".mark.marked")) == [40, 100]
  expect tab.texts(css("{chart} .tag")) == ["40%", "100%"]
}

test "aligned bars stand on the zero line" {
  tab = open_tab("/")
  zero = number(tab, ".form-aligned .zero-line", "y1")
  for nth in 1..=6 {
    bar = ".form-aligned :nth-child({nth} of .mark)"
    expect (number(tab, bar, "y") + number(tab, bar, "height")).is_near(zero, 0.001)
  }
}

test "each stack rises from the zero line with no gap or overlap" {
  first = each(1, 4)
  tab = open_tab("/")
  var below = number(tab, ".form-stacked .zero-line", "y1")
  for nth in first..first + 3 {
    part = ".form-stacked :nth-child({nth} of .mark)"
    expect (number(tab, part, "y") + number(tab, part, "height")).is_near(below, 0.001)
    below = number(tab, part, "y")
  }
}

test "each tag is in line with its mark" {
  tab = open_tab("/")
  for form in [Form.aligned, Form.stacked, Form.balloons, Form.shades] {
    marks = tab.bounding_boxes(css(".form-{form.name} .mark.marked"))
    tags = tab.bounding_boxes(css(".form-{form.name} .tag"))
    for at in 0..2 {
      (mark, tag) = (marks[at], tags[at])
      if form == :stacked {
        expect (tag.y + tag.height / 2.0).is_near(mark.y + mark.height / 2.0, 1.0)
      } else {
        expect (tag.x + tag.width / 2.0).is_near(mark.x + mark.width / 2.0, 1.0)
      }
    }
  }
}

// Of a total of 3960, the marked slices are centered on 820 and 2760, or 74.5° and 250.9°. A tag
// hangs below its name, so it's a little off that line.
test "each of the pie's tags is by the middle of its slice" {
  (tag, degrees) = each((".tag.smaller", 74.5), (".tag:not(.smaller)", 250.9))
  place = numbers(open_tab("/"), ".form-slices {tag}", "transform")
  expect place[0].atan2(-place[1]).to_degrees().floor_mod(360.0).is_near(degrees, 6.0)
}

test "in a real browser, a balloon for 40% covers 40% of the area" {
  boxes = open_tab("/").bounding_boxes(css(".form-balloons .mark.marked"))
  expect percentages(boxes.map(box => box.width * box.height)) == [40, 100]
}

test "the slices make a whole pie" {
  expect sizes(open_tab("/"), ".form-slices", ".mark").sum().is_near(360.0, 0.01)
}

test "the shades' key runs from white at zero to the darkest shade" {
  tab = open_tab("/")
  expect number(tab, ".key stop:first-child", "offset") == 0.0
  expect number(tab, ".key stop:first-child", "stop-color") == 100.0
  expect number(tab, ".key stop:last-child", "offset") == 1.0
  expect numbers(tab, ".key stop:last-child", "stop-color")
    == numbers(tab, ".form-shades :nth-child(5 of .mark)", "fill")

  // The first screen is too small for the key's words. The known game's second chart has shades.
  quiz = start_known_game()
  guess(quiz, 50)
  expect quiz.texts(css(".key .note")) == ["0", "more"]
}
