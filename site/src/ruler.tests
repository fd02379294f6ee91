// Measures the charts from their SVG alone, without asking the code that drew them.
import test_tabs { BrowserTab, css }
import ./forms { Form }

pub fn number(tab: BrowserTab, selector: Str, attribute: Str) -> F64 {
  numbers(tab, selector, attribute)[0]
}

pub fn numbers(tab: BrowserTab, selector: Str, attribute: Str) -> List<F64> {
  text = tab.attribute(css(selector), attribute) else panic("{selector} has no {attribute}")
  spaced = text.replace("(", " ").replace(")", " ").replace(",", " ")
  spaced.words().list().filter_map(word => word.to_float())
}

pub fn form_of(tab: BrowserTab, chart: Str) -> Form {
  classes = tab.attribute(css(chart), "class") else panic("there's no chart")
  name = classes.words().list().filter_map(word => word.strip_prefix("form-"))[0]
  Form.from_name(name) else panic("there's no such form")
}

// The size of each mark that the selector picks, by whatever its form uses to show an amount.
pub fn sizes(tab: BrowserTab, chart: Str, marks: Str) -> List<F64> {
  form = form_of(tab, chart)
  count = tab.count(css("{chart} {marks}"))
  List.filled_by(count, at => size_of(tab, form, "{chart} :nth-child({at + 1} of {marks})"))
}

// The same for a chart of the player's own numbers, which has each mark in a group with its label.
pub fn own_sizes(tab: BrowserTab, chart: Str) -> List<F64> {
  form = form_of(tab, chart)
  count = tab.count(css("{chart} .mark"))
  List.filled_by(count, at => size_of(tab, form, "{own_value(chart, at)} .mark"))
}

pub fn own_value(chart: Str, at: Int) -> Text { "{chart} :nth-child({at + 1} of .value)" }

fn size_of(tab: BrowserTab, form: Form, mark: Str) -> F64 {
  match form {
    :slices => slice_angle(numbers(tab, mark, "d"))
    :balloons => numbers(tab, mark, "transform")[2].powi(2)
    :shades => 100.0 - number(tab, mark, "fill")
    :aligned | :stacked => number(tab, mark, "height")
  }
}

// A slice's path is "M 0 0 L x y", then "A r r 0 long_way 1 x y" for each of its arcs, and "Z".
fn slice_angle(path: [F64]) -> F64 {
  var total = 0.0
  for at in 2..path.size - 2 by 7 {
    arc = path[at..at + 9]
    angle = (arc[8].atan2(arc[7]) - arc[1].atan2(arc[0])).to_degrees().floor_mod(360.0)
    if (angle > 180.0) != (arc[5] == 1.0) and not angle.is_near(180.0, 0.0001) {
      panic("a slice's arc goes the wrong way round")
    }

    total += angle
  }

  total
}

// Each size as a whole percentage of the greatest.
pub fn percentages(sizes: [F64]) -> List<Int> {
  greatest = sizes.max() else panic("nothing is drawn")
  sizes.map(size => (100.0 * size / greatest).round().to_int_clamped())
}

// What percentage the smaller marked value is of the larger, as they're drawn.
pub fn marked_ratio(tab: BrowserTab, chart: Str) -> Int {
  percentages(sizes(tab, chart, ".mark.marked")).min() else panic("nothing is marked")
}
