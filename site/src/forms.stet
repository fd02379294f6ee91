// The five ways in which a pair of values is drawn. `cue` is what the eye has to compare.
pub table Form | title: Str     | cue: Str {
  aligned      | "Aligned bars" | "height from a shared floor"
  stacked      | "Stacked bars" | "length without a shared floor"
  slices       | "Pie slices"   | "angle"
  balloons     | "Balloons"     | "area"
  shades       | "Shades"       | "darkness"
}

pub const form_count = 5

claim Form.all.size == form_count
