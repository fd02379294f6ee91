// The five ways in which a pair of values is drawn. `cue` is what the eye has to compare.
pub table Form | title: Str     | cue: Str                        | hint: Str {
  aligned      | "Aligned bars" | "height from a shared floor"    | "Compare the heights of the bars."
  stacked      | "Stacked bars" | "length without a shared floor" | "Compare just the two colored parts."
  slices       | "Pie slices"   | "angle"                         | "Compare the two colored slices."
  balloons     | "Balloons"     | "area"                          | "Compare their areas, not their widths."
  shades       | "Shades"       | "darkness"                      | "Compare how dark they are. White is zero."
}

pub fn Form.in_prose(self) -> Text { @title.lower_ascii() }

pub const form_count = 5

claim Form.all.size == form_count
