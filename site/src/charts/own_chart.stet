// Draws the player's own numbers. Each mark has a number, which the legend gives a name.
import ../forms { Form }
import ../marks
import ../portions { Portion, Share, full_share }
import ./balloons { Balloon, altitude, string }
import ./bars { Bar, full_height }
import ./legend { Legend }
import ./picture { ZeroLine, floor, height, width }
import ./pie { slice, toward }
import ./shades { Key, Tile }
import ./spacing

const badge_radius = 17.0

// A chart and its redrawing are each other's `twin`, so that they can share a scale.
pub view OwnChart(form: Form, portions: List<Portion>, twin: List<Portion> = []) {
  live shares = portions.map(portion => portion.share)

  <div class="own-chart" class.colorless={form == :shades}>
    <svg
      class="chart form-{form.name}"
      viewBox="0 0 {width} {height}"
      role="img"
      aria-label="{form.title}, numbered as in the key"
    >
      match form {
        :aligned => <Aligned shares={@shares}/>
        :stacked => <Stack shares={@shares} twin_total={twin.sum(portion => Int(portion.share))}/>
        :slices => <Pie shares={@shares}/>
        :balloons => <Balloons shares={@shares}/>
        :shades => <Shades shares={@shares}/>
      }
    </svg>
    <Legend portions={portions}/>
  </div>
}

view Aligned(shares: List<Share>) {
  for at, share in shares key at {
    <g class="value value-{at}">
      <Bar
        span={marks.bar(share)}
        scale={full_height / F64(full_share)}
        center={column(at, shares.size)}
        width={0.75 * column_width(shares.size)}
        class="mark marked"
      />
      <ColumnBadge at={at} count={shares.size}/>
    </g>
  }
  <ZeroLine/>
}

view Stack(shares: List<Share>, twin_total: Int) {
  live scale = full_height / F64(max(shares.sum(), twin_total))
  live spans = marks.stack(shares.map(share => Int(share)))
  live badge_heights = spacing.along_line(
    @spans.map(span => span.middle() * @scale),
    2.0 * badge_radius + 2.0,
    badge_radius + 4.0,
    full_height,
  )

  for at, span in @spans key at {
    badge_y = floor - @badge_heights[at]
    <g class="value value-{at}">
      <Bar span={span} scale={@scale} center={220.0} width={120.0} class="mark marked"/>
      <polyline
        class="leader"
        points="280,{floor - span.middle() * @scale} 350,{badge_y} 380,{badge_y}"
      />
      <Badge at={at} x={380.0} y={badge_y}/>
    </g>
  }
  <ZeroLine/>
}

const badge_orbit = 181.0
const badge_degrees = 16.0

view Pie(shares: List<Share>) {
  live total = F64(shares.sum())
  live spans = marks.stack(shares.map(share => Int(share)))
  live middles = @spans.map(span => 360.0 * span.middle() / @total)
  live badge_angles = spacing.round_circle(@middles, badge_degrees)

  <g transform="translate({width / 2.0} {height / 2.0})">
    for at, span in @spans key at {
      (x, y) = toward(@badge_angles[at], badge_orbit)
      <g class="value value-{at}">
        <path class="mark marked" d={slice(span, @total)}/>
        <polyline class="leader" points={spiral(@middles[at], @badge_angles[at])}/>
        <Badge at={at} x={x} y={y}/>
      </g>
    }
  </g>
}

// From the rim to a badge. A straight line could cut across the pie, or across another one.
fn spiral(from_degrees: F64, to_degrees: F64) -> Text {
  (steps, reach) = (12, badge_orbit - badge_radius - 4.0 - pie.radius)
  var points = List.filled_by(steps + 1, step => {
    along = F64(step) / F64(steps)
    toward(from_degrees + along * (to_degrees - from_degrees), pie.radius + along * reach)
  })

  points.push(toward(to_degrees, badge_orbit))
  points.map(((x, y)) => "{x.to_fixed(1)},{y.to_fixed(1)}").join(" ")
}

view Balloons(shares: List<Share>) {
  // No balloon reaches the string of its neighbor.
  full_size = min(0.9 * column_width(shares.size), balloons.full_size)

  for at, share in shares key at {
    x = column(at, shares.size)
    radius = full_size * F64(marks.balloon_radius(share, full: full_share)) / F64(marks.full_radius)
    <g class="value value-{at}">
      <path class="string" d={string(x, altitude(at))}/>
      <Balloon x={x} y={altitude(at)} radius={radius} is_marked={true}/>
      <ColumnBadge at={at} count={shares.size}/>
    </g>
  }
}

view Shades(shares: List<Share>) {
  <Key/>
  for at, share in shares key at {
    <g class="value">
      <Tile
        shade={marks.shade(share, full: full_share)}
        center={column(at, shares.size)}
        width={0.8 * column_width(shares.size)}
      />
      <ColumnBadge at={at} count={shares.size}/>
    </g>
  }
}

fn column_width(count: Int) -> F64 { min(460.0 / F64(count), 100.0) }

fn column(at: Int, count: Int) -> F64 {
  width / 2.0 + column_width(count) * (F64(at) - F64(count - 1) / 2.0)
}

view ColumnBadge(at: Int, count: Int) {
  <Badge at={at} x={column(at, count)} y={floor + 8.0 + badge_radius}/>
}

view Badge(at: Int, x: F64, y: F64) {
  <g class="numeral" transform="translate({x} {y})">
    <circle r={badge_radius}/>
    <text text-anchor="middle">"{at + 1}"</text>
  </g>
}
