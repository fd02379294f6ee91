// The ranking, with a bar for each form's error and a whisker for its scatter.
import ../ranking { Standing }
import ../score { Score }
import ../verdict
import ./form_icon { FormIcon }

const axis_steps = 5
const points_per_step = [1, 2, 5, 10, 20, 50]

pub view League(standings: List<Standing>) {
  live furthest = standings.map(it => it.score.error + it.score.scatter).max() else 0
  live axis_end = axis_end_for(@furthest)

  <section class="paper" aria-labelledby="league">
    <h2 id="league">"Your ranking, best first"</h2>
    <ol>
      for at, standing in standings key standing.score.form {
        <li class.starts-place={standing.place == at + 1}>
          <span class="place">{verdict.place(standings, standing)}</span>
          <div class="form">
            <h3><FormIcon form={standing.score.form}/>{standing.score.form.title}</h3>
            if verdict.comparison(standings, standing) is some(words) { <p>{words}</p> }
          </div>
          <ErrorBar score={standing.score} axis_end={@axis_end}/>
          <p class="error">
            <b>{verdict.error_text(standing.score)}</b>
            " {verdict.scatter_text(standing.score)}"
          </p>
        </li>
      }
    </ol>
    <Axis end={@axis_end}/>
    <p class="footnote">
      "Each bar is your average miss, in percentage points. Its whisker is the scatter in your answers: how far that average could easily move on another try. A dashed line is drawn only where every whisker above it is clear of every whisker below. Otherwise the forms share a place. Within a shared place, one form is “clearly ahead” of another only if its average miss is lower by more than twice their two scatters added together."
    </p>
  </section>
}

// The end of the shortest axis that reaches this far. Both are in tenths of a point.
fn axis_end_for(furthest: Int) -> Int {
  ends = points_per_step.map(points => 10 * points * axis_steps)
  ends.first_where(end => end >= furthest) else panic("no miss is that large")
}

view ErrorBar(score: Score, axis_end: Int) {
  (low, high) = (max(score.error - score.scatter, 0), score.error + score.scatter)

  <svg class="plot" height="40" aria-hidden="true">
    for step in 0..=axis_steps {
      x = percent(step, axis_steps)
      <line class="grid" x1="{x}%" x2="{x}%" y2="40"/>
    }
    <rect class="miss" y="8" height="24" width="{percent(score.error, axis_end)}%"/>
    <line
      class="whisker"
      x1="{percent(low, axis_end)}%"
      x2="{percent(high, axis_end)}%"
      y1="20"
      y2="20"
    />
    for i, end in [low, high] key i {
      <line
        class="cap"
        x1="{percent(end, axis_end)}%"
        x2="{percent(end, axis_end)}%"
        y1="14"
        y2="26"
      />
    }
  </svg>
}

view Axis(end: Int) {
  <div class="axis" aria-hidden="true">
    <svg class="plot" height="18">
      for step in 0..=axis_steps {
        <text x="{percent(step, axis_steps)}%" y="12">"{end * step / axis_steps / 10}"</text>
      }
    </svg>
    <span class="unit">"points"</span>
  </div>
}

fn percent(part: Int, whole: Int) -> F64 { 100.0 * F64(part) / F64(whole) }
