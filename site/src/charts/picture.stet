// What the five charts have in common: their frame, their columns and their labels.
import ../ledger { Amount, Entry, Ledger }

pub const width = 540.0
pub const height = 400.0
pub const floor = 330.0

// The larger marked value is always tagged "100%", and the smaller one has `smaller_tag`.
// A chart and its redrawing are each other's `twin`, so that they can share a scale.
pub data Picture {
  ledger: Ledger,
  smaller_tag: Text,
  twin: Ledger? = none,
  is_redrawn: Bool = false,
}

// A redrawing outlines the true size of the smaller value.
pub fn Picture.outlined(self) -> Amount? {
  if @is_redrawn { @twin.map(twin => twin.amounts[twin.smaller]) } else { none }
}

pub fn column(entry: Entry) -> F64 { 70.0 + 80.0 * F64(entry) }

// An entry's name, with its tag underneath.
pub view Label(picture: Picture, entry: Entry, x: F64, y: F64) {
  <Name picture={picture} entry={entry} x={x} y={y} text-anchor="middle"/>
  <Tag picture={picture} entry={entry} x={x} y={y + 28.0}/>
}

// A row of labels under the floor.
pub view ColumnLabels(picture: Picture) {
  for entry in 0..picture.ledger.amounts.size {
    <Label picture={picture} entry={entry} x={column(entry)} y={floor + 22.0}/>
  }
}

pub view Name(picture: Picture, entry: Entry, ...text) {
  <text class="name" class.marked={picture.ledger.is_marked(entry)} ...>
    {picture.ledger.name(entry)}
  </text>
}

pub view Tag(picture: Picture, entry: Entry, x: F64, y: F64) {
  if not picture.ledger.is_marked(entry) { return }

  is_smaller = entry == picture.ledger.smaller

  <g class="tag" class.smaller={is_smaller} transform="translate({x} {y})">
    <rect x="-32" y="-14" width="64" height="28" rx="14"/>
    <text text-anchor="middle">
      if is_smaller { {picture.smaller_tag} } else { "100%" }
    </text>
  </g>
}

// The line that bars stand on.
pub view ZeroLine() {
  <line class="zero-line" x1="30" x2={width - 20.0} y1={floor} y2={floor}/>
  <text class="note" x="22" y={floor} text-anchor="end">"0"</text>
}
