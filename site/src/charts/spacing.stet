// Moves crowded labels apart, so that each stays near its mark and none covers another.

// `wanted` is in rising order, and `low` to `high` has room for all of it.
pub fn along_line(wanted: [F64], gap: F64, low: F64, high: F64) -> List<F64> {
  spread = apart(wanted, gap)
  List.filled_by(spread.size, at => {
    spread[at].clamp(low + gap * F64(at), high - gap * F64(spread.size - 1 - at))
  })
}

// The last label is next to the first, so they're spread with a lap of neighbors on either side.
pub fn round_circle(degrees: [F64], gap: F64) -> List<F64> {
  laps = [-360.0, 0.0, 360.0].flat_map(lap => degrees.map(angle => angle + lap))
  apart(laps, gap)[degrees.size..2 * degrees.size].list()
}

// Pushing them all up would do, and so would pushing them all down. Halfway centers each crowd.
fn apart(wanted: [F64], gap: F64) -> List<F64> {
  var up = wanted.list(), down = wanted.list()
  for at in 1..wanted.size { up[at] = max(up[at], up[at - 1] + gap) }
  for at in reverse 1..wanted.size { down[at - 1] = min(down[at - 1], down[at] - gap) }
  List.filled_by(wanted.size, at => (up[at] + down[at]) / 2.0)
}
