import test_tabs { BrowserTab, css, open_tab }
import ../helpers { budget, lines_for }
import ../numbers { Thousandths }
import ../player { enter_numbers, text_of }
import ../ruler { number, own_sizes, own_value }

with test_tabs

fn tab_with(text: Str) -> BrowserTab {
  tab = open_tab("/")
  enter_numbers(tab, text)
  tab
}

test "each form's key has every name and percentage, in the order typed" {
  (text, names, percentages) = each(
    (budget, "Rent | Food | Wages | Travel | Stamps | Fines", "100% | 36% | 96% | 34% | <1% | 0%"),
    ("10:30: 12.5%\n\n11:00\t100%", "10:30 | 11:00", "13% | 100%"),
    ("Big: 999,999,999,999.999\nSmall: 0.001", "Big | Small", "100% | <1%"),
  )

  tab = tab_with(text)
  for form in Form.all {
    card = ".card-{form.name}"
    expect text_of(tab, "{card} .name") == names
    expect text_of(tab, "{card} .percentage") == percentages
    numerals = List.filled_by(names.count("|") + 1, at => "{at + 1}")
    expect tab.texts(css("{card} .legend .numeral")) == numerals
    expect tab.texts(css("{card} .form-{form.name} .numeral")) == numerals
  }
}

fn expect_true_proportions(amounts: [Int]) {
  tab = tab_with(lines_for(amounts))
  largest = F64(amounts.max() else 0)
  for form in Form.all {
    sizes = own_sizes(tab, ".form-{form.name}")
    expect sizes.size == amounts.size

    // A pie's scale is set by its circle, so that no rounding can be passed on to the largest
    // slice.
    full = if form == :slices { 360.0 * largest / F64(amounts.sum()) } else { sizes.max() else 0.0 }
    for at, amount in amounts {
      expect (sizes[at] / full).is_near(F64(amount) / largest, 0.001)
    }
  }

  zero = number(tab, ".form-aligned .zero-line", "y1")
  var below = number(tab, ".form-stacked .zero-line", "y1")
  for at in 0..amounts.size {
    (bar, part) =
      ("{own_value(".form-aligned", at)} .mark", "{own_value(".form-stacked", at)} .mark")
    expect (number(tab, bar, "y") + number(tab, bar, "height")).is_near(zero, 0.001)
    expect (number(tab, part, "y") + number(tab, part, "height")).is_near(below, 0.001)
    below = number(tab, part, "y")
  }
}

type Amounts = List<Thousandths> where 2 <= it.size <= 8

test "any numbers are drawn in true proportion, with bars from zero" (amounts: Amounts) {
  set_time_limit(120s)
  if amounts.any(amount => amount > 0) { expect_true_proportions(amounts.map(it => Int(it))) }
}

test "so are one value alone, equal ones, and a crowd of tiny ones" {
  expect_true_proportions([0, 5, 0])
  expect_true_proportions([1, 3, 2])
  expect_true_proportions(List.filled(8, 999_999_999_999_999))
  expect_true_proportions([49, 49, 49, 100_000, 49, 49, 49, 49])
  expect_true_proportions([1_200_000, 432_000, 1_152_000, 408_500, 3000, 0])
}

test "in a real browser, Food's balloon is 0.6 times as wide as Rent's" {
  boxes = tab_with(budget).bounding_boxes(css(".form-balloons .mark"))
  expect (boxes[1].width / boxes[0].width).is_near(0.6, 0.0005)
}

test "in a real browser, a value that's alone or all but alone fills the pie" {
  tab = tab_with(each("A: 5\nB: 0", "A: 1,000,000\nB: 1"))
  (frame, pie) =
    (tab.bounding_box(css(".form-slices")), tab.bounding_boxes(css(".form-slices .mark"))[0])
  expect pie.width > frame.width / 2.0 and pie.height.is_near(pie.width, 0.1)
}

test "each number is under its mark, or at the end of a line from the middle of it" {
  tab = tab_with(budget)
  for form in [Form.aligned, Form.balloons, Form.shades] {
    marks = tab.bounding_boxes(css(".form-{form.name} .mark"))
    for at, numeral in tab.bounding_boxes(css(".form-{form.name} .numeral"))[..5] {
      expect (numeral.x + numeral.width / 2.0).is_near(marks[at].x + marks[at].width / 2.0, 1.0)
    }
  }

  // These are the middles of the slices, out of 3,195.5.
  for at, degrees in [67.6, 159.5, 248.8, 336.7, 359.8, 360.0] {
    (part, slice) = (own_value(".form-stacked", at), own_value(".form-slices", at))
    (across, out) = (
      ruler.numbers(tab, "{part} .leader", "points"),
      ruler.numbers(tab, "{slice} .leader", "points"),
    )
    middle = number(tab, "{part} .mark", "y") + number(tab, "{part} .mark", "height") / 2.0
    expect across[1].is_near(middle, 0.01)
    expect (180.0 + (-out[0]).atan2(out[1]).to_degrees()).is_near(degrees, 0.2)
    for (line, value) in [(across, part), (out, slice)] {
      numeral = ruler.numbers(tab, "{value} .numeral", "transform")
      expect numeral[0].is_near(line[line.size - 2], 0.1)
        and numeral[1].is_near(line[line.size - 1], 0.1)
    }
  }
}

test "no label is covered or cut off, on a phone or a desktop" {
  set_time_limit(120s)
  tab = open_tab("/")
  tab.resize(each(320, 900, 1280), 700)
  tab.click("Try my own numbers")
  crowds: List<List<Int>> = [
    [1, 1],
    List.filled(8, 1),
    [9000, 0, 1, 0, 0, 1, 0, 0],
    [0, 1, 0, 0, 9000, 1, 0, 0],
  ]
  for amounts in crowds {
    tab.type("Your numbers", lines_for(amounts).replace("Item ", "W".repeat(23)))
    expect not tab.overflows_horizontally(css("html"))
    for form in Form.all {
      card = ".card-{form.name}"
      frame = tab.bounding_box(css("{card} .own-chart"))
      labels = tab.bounding_boxes(css("{card} :is(.numeral, .name, .percentage, .note)"))
      expect labels.size >= 4 * amounts.size
      for at, box in labels {
        expect frame.x <= box.x and box.x + box.width <= frame.x + frame.width + 0.1
        expect frame.y <= box.y and box.y + box.height <= frame.y + frame.height + 0.1
        expect not labels[..at].any(other => other.overlaps(box))
      }
    }
  }
}
