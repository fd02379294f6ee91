import ../charts/balloons { Balloon }
import ../charts/chart { Chart }
import ../charts/picture { Picture }
import ../deck { set_size }
import ../forms { Form }
import ../ledger { Ledger }
import ../own_numbers
import ../session

const sample = Picture {
  ledger: Ledger { topic: :days, amounts: [620, 400, 760, 480, 1000, 700], smaller: 1, larger: 4 },
  smaller_tag: "40%",
}

pub view Welcome() {
  <main class="welcome">
    <header>
      <div>
        <h1>"Which chart " <em>"fools"</em> " you?"</h1>
        <p class="lead">
          "Odile sells balloons, and she can’t stop charting her accounts. Each chart marks two values, and you guess what percentage the smaller is of the larger. Then you find out which charts you can trust your eyes with."
        </p>
        <Invitation/>
        <button class="own" on.click={own_numbers.open()}>"Try my own numbers"</button>
      </div>
      <Bunch/>
    </header>
    <section aria-labelledby="samples">
      <h2 id="samples">
        "In all five, the smaller value is 40% of the larger. Does it look that way?"
      </h2>
      <ul class="samples">
        for form in Form.all {
          <li class="paper">
            <Chart form={form} picture={sample}/>
            <h3>{form.title}</h3>
            <p>"Read by {form.cue}"</p>
          </li>
        }
      </ul>
    </section>
  </main>
}

view Invitation() {
  live answered = session.current.guesses.size

  <div class="row">
    <button class="primary large" autofocus on.click={session.play()}>
      if @answered == 0 { "Test my eyes" } else { "Carry on" }
    </button>
    <p class="muted">
      if @answered == 0 {
        "{set_size} charts, about three minutes"
      } else {
        "{@answered} of {set_size} answered"
      }
    </p>
    if @answered > 0 {
      <button class="ghost" on.click={session.start_over()}>"Start over"</button>
    }
  </div>
}

// Each is a balloon's x, y and radius, from the back of the bunch to the front.
const bunch = [
  (92.0, 96.0, 44.0), (228.0, 84.0, 50.0), (52.0, 172.0, 30.0),
  (262.0, 176.0, 34.0), (160.0, 62.0, 38.0), (156.0, 152.0, 60.0),
]

view Bunch() {
  <svg class="bunch" viewBox="0 0 320 330" aria-hidden="true">
    for at, (x, y, radius) in bunch key at {
      <g>
        <path class="string" d="M {x} {y + radius} Q {x} 260 160 326"/>
        <Balloon x={x} y={y} radius={radius} is_marked={true}/>
      </g>
    }
  </svg>
}
