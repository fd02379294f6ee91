import ../ledger { Entry, Ledger }
import ../marks { Span }
import ./picture { Label, Name, Picture, height, width }

pub const radius = 138.0

pub view Pie(picture: Picture) {
  live total = F64(picture.ledger.amounts.sum())
  live spans = marks.stack(picture.ledger.amounts)

  <g transform="translate({width / 2.0} {height / 2.0})">
    for entry, span in @spans key entry {
      <path
        class="mark joined"
        class.marked={picture.ledger.is_marked(entry)}
        d={slice(span, @total)}
      />
    }
    if picture.outlined() is some(amount) {
      <path class="outline" d={slice(@spans[picture.ledger.smaller].with_length(amount), @total)}/>
    }
    for entry, span in @spans key entry {
      <SliceLabel picture={picture} entry={entry} degrees={360.0 * span.middle() / @total}/>
    }
  </g>
}

// Only the marked slices are labeled outside the pie, where thin neighbors' labels would collide.
view SliceLabel(picture: Picture, entry: Entry, degrees: F64) {
  if picture.ledger.is_marked(entry) {
    (x, _) = toward(degrees, radius + 52.0)
    (_, y) = toward(degrees, radius + 32.0)
    <Label picture={picture} entry={entry} x={x} y={y - 16.0}/>
  } else {
    is_on_right = degrees < 180.0
    <Name
      picture={picture}
      entry={entry}
      transform="rotate({if is_on_right { degrees - 90.0 } else { degrees + 90.0 }})"
      x={if is_on_right { radius - 10.0 } else { 10.0 - radius }}
      text-anchor={if is_on_right { "end" } else { "start" }}
    />
  }
}

pub fn slice(span: Span, total: F64) -> Text {
  (from, to) = (360.0 * F64(span.from) / total, 360.0 * F64(span.to) / total)

  // An arc whose ends meet isn't drawn at all, and one whose ends nearly meet may be drawn askew.
  if to - from > 350.0 {
    arcs = [(from + to) / 2.0, to].map(end => "A {radius} {radius} 0 0 1 {on_rim(end)}")
    return "M 0 0 L {on_rim(from)} {arcs.join(" ")} Z"
  }

  long_way = if to - from > 180.0 { 1 } else { 0 }
  "M 0 0 L {on_rim(from)} A {radius} {radius} 0 {long_way} 1 {on_rim(to)} Z"
}

fn on_rim(degrees: F64) -> Text {
  (x, y) = toward(degrees, radius)
  "{x.to_fixed(5)} {y.to_fixed(5)}"
}

// Angles go clockwise from twelve o'clock.
pub fn toward(degrees: F64, distance: F64) -> (F64, F64) {
  (distance * degrees.to_radians().sin(), -distance * degrees.to_radians().cos())
}
