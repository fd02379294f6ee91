import ../ledger { Amount }
import ../marks
import ./picture { ColumnLabels, Picture, column, floor }

pub const full_size = 62.0

// A balloon of radius 1, with its knot. All of it is scaled alike, so its area goes as the square.
const shape =
  "M 0 -1.1 C .58 -1.1 1 -.66 1 -.1 C 1 .5 .5 1.04 .05 1.14 L .12 1.27 H -.12 L -.05 1.14"
    + " C -.5 1.04 -1 .5 -1 -.1 C -1 -.66 -.58 -1.1 0 -1.1 Z"

pub view Balloons(picture: Picture) {
  for entry, amount in picture.ledger.amounts key entry {
    <path class="string" d={string(column(entry), altitude(entry))}/>
    <Balloon
      x={column(entry)}
      y={altitude(entry)}
      radius={radius(amount)}
      is_marked={picture.ledger.is_marked(entry)}
    />
  }
  if picture.outlined() is some(amount) {
    entry = picture.ledger.smaller
    <path
      class="outline"
      d={shape}
      transform="translate({column(entry)} {altitude(entry)}) scale({radius(amount)})"
    />
  }
  <ColumnLabels picture={picture}/>
}

pub view Balloon(x: F64, y: F64, radius: F64, is_marked: Bool) {
  placement = "translate({x} {y}) scale({radius})"

  <path class="mark" class.marked={is_marked} d={shape} transform={placement}/>
  <path class="shine" d="M -.7 -.25 Q -.64 -.7 -.25 -.83" transform={placement}/>
}

fn radius(amount: Amount) -> F64 {
  full_size * F64(marks.balloon_radius(amount)) / F64(marks.full_radius)
}

// Neighbors float at different heights, so that they don't touch.
pub fn altitude(at: Int) -> F64 {
  if at % 2 == 0 { 84.0 } else { 222.0 }
}

pub fn string(x: F64, y: F64) -> Text {
  length = floor + 6.0 - y
  "M {x} {y} c -8 {length * 0.6} 10 {length * 0.7} 0 {length}"
}
