// Aligned bars and stacked bars.
import ../ledger { Entry, Ledger, max_amount }
import ../marks { Span }
import ./picture { ColumnLabels, Name, Picture, Tag, ZeroLine, column, floor }

pub const full_height = 310.0
const bar_scale = full_height / F64(max_amount)
const bar_width = 56.0
const stack_width = 96.0
const stack_size = 3

pub view Aligned(picture: Picture) {
  for entry, amount in picture.ledger.amounts key entry {
    <Bar
      span={marks.bar(amount)}
      scale={bar_scale}
      center={column(entry)}
      width={bar_width}
      class="mark"
      class.marked={picture.ledger.is_marked(entry)}
    />
  }
  if picture.outlined() is some(amount) {
    center = column(picture.ledger.smaller)
    <Bar
      span={marks.bar(amount)}
      scale={bar_scale}
      center={center}
      width={bar_width}
      class="outline"
    />
  }
  <ZeroLine/>
  <ColumnLabels picture={picture}/>
}

pub view Stacked(picture: Picture) {
  live tallest = max(tallest_stack(picture.ledger), picture.twin.map(tallest_stack) else 0)
  live scale = full_height / F64(@tallest)
  live spans = stacked_spans(picture.ledger)

  for entry, span in @spans key entry {
    <Bar
      span={span}
      scale={@scale}
      center={stack_center(entry)}
      width={stack_width}
      class="mark joined"
      class.marked={picture.ledger.is_marked(entry)}
    />
    <SideLabel picture={picture} entry={entry} y={floor - span.middle() * @scale}/>
  }
  if picture.outlined() is some(amount) {
    (span, center) =
      (@spans[picture.ledger.smaller].with_length(amount), stack_center(picture.ledger.smaller))
    <Bar span={span} scale={@scale} center={center} width={stack_width} class="outline"/>
  }
  <ZeroLine/>
  for stack, group in picture.ledger.topic.groups key stack {
    <text class="note" x={stack_center(stack * stack_size)} y={floor + 22.0} text-anchor="middle">
      {group}
    </text>
  }
}

pub view Bar(span: Span, scale: F64, center: F64, width: F64, ...rect) {
  <rect
    x={center - width / 2.0}
    y={floor - F64(span.to) * scale}
    width={width}
    height={F64(span.length()) * scale}
    ...
  />
}

// Labels go on the outer side of each stack.
view SideLabel(picture: Picture, entry: Entry, y: F64) {
  outward = if entry < stack_size { -1.0 } else { 1.0 }
  edge = stack_center(entry) + outward * stack_width / 2.0

  <Tag picture={picture} entry={entry} x={edge + outward * 40.0} y={y}/>
  <Name
    picture={picture}
    entry={entry}
    x={edge + outward * if picture.ledger.is_marked(entry) { 80.0 } else { 10.0 }}
    y={y}
    text-anchor={if entry < stack_size { "end" } else { "start" }}
  />
}

fn stack_center(entry: Entry) -> F64 {
  if entry < stack_size { 208.0 } else { 332.0 }
}

fn stacked_spans(ledger: Ledger) -> List<Span> {
  marks.stack(ledger.amounts[..stack_size]) + marks.stack(ledger.amounts[stack_size..])
}

fn tallest_stack(ledger: Ledger) -> Int {
  max(ledger.amounts[..stack_size].sum(), ledger.amounts[stack_size..].sum())
}
