import ../ledger { max_amount }
import ../marks { Shade }
import ./picture { ColumnLabels, Picture, column, floor }

const tile_width = 64.0
const tile_height = 200.0
const tile_top = floor - tile_height - 4.0

const key_steps = 20
const key_left = 150.0
const key_width = 240.0

pub view Shades(picture: Picture) {
  <Key/>
  for entry, amount in picture.ledger.amounts key entry {
    left = column(entry) - tile_width / 2.0
    <Tile
      shade={marks.shade(amount)}
      center={column(entry)}
      width={tile_width}
      is_marked={picture.ledger.is_marked(entry)}
    />
    if picture.ledger.is_marked(entry) {
      <rect
        class="ring"
        x={left - 6.0}
        y={tile_top - 6.0}
        width={tile_width + 12.0}
        height={tile_height + 12.0}
        rx="13"
      />
    }
  }
  if picture.outlined() is some(amount) {
    shade = marks.shade(amount)
    <circle
      class="outline"
      cx={column(picture.ledger.smaller)}
      cy={tile_top + tile_height / 2.0}
      r="22"
      fill="lab({shade.lightness} {shade.green_to_red} {shade.blue_to_yellow})"
    />
  }
  <ColumnLabels picture={picture}/>
}

pub view Tile(shade: Shade, center: F64, width: F64, is_marked: Bool = false) {
  <rect
    class="mark"
    class.marked={is_marked}
    x={center - width / 2.0}
    y={tile_top}
    width={width}
    height={tile_height}
    rx="8"
    fill="lab({shade.lightness} {shade.green_to_red} {shade.blue_to_yellow})"
  />
}

// The key shows that white is zero, without which a ratio of shades would mean nothing.
pub view Key() {
  <g class="key" transform="translate({key_left} 48)">
    <linearGradient id="shade-key">
      for step in 0..=key_steps {
        shade = marks.shade(max_amount * step / key_steps)
        <stop
          offset={F64(step) / F64(key_steps)}
          stop-color="lab({shade.lightness} {shade.green_to_red} {shade.blue_to_yellow})"
        />
      }
    </linearGradient>
    <rect width={key_width} height="24" rx="4" fill="url(#shade-key)"/>
    <text class="note" x="-10" y="12" text-anchor="end">"0"</text>
    <text class="note" x={key_width + 10.0} y="12">"more"</text>
  </g>
}
