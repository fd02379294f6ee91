// "Try my own numbers": a box to type them in, and what they look like in each form.
import icons { Icon }
import ../advice
import ../charts/own_chart { OwnChart }
import ../deck { set_size }
import ../findings { Findings }
import ../forms { Form }
import ../gaps
import ../numbers { Numbers, Reading, max_values, min_values, reading_of }
import ../own_numbers
import ../portions
import ../session
import ../verdict
import ./form_icon { FormIcon }

pub view TryNumbers() {
  live reading = reading_of(own_numbers.text)

  <main class="try-numbers">
    <header>
      <button class="ghost" on.click={own_numbers.close()}>
        <Icon name={icons.arrow_left}/>
        "Back"
      </button>
      <h1 tabindex="-1" autofocus>"Try my own numbers"</h1>
      <p>"See them in all five forms, each as a percentage of the largest."</p>
    </header>
    <NumbersBox reading={@reading}/>
    if @reading is :accepted(accepted, _) { <Charts numbers={accepted}/> }
  </main>
}

view NumbersBox(reading: Reading) {
  <div class="paper box">
    <label for="numbers">"Your numbers"</label>
    // A browser's spelling checker may send what's typed to its maker.
    <textarea
      id="numbers"
      aria-describedby="problem how"
      aria-invalid={reading is :refused(_)}
      spellcheck="false"
      autocomplete="off"
      value={own_numbers.text}
      on.input={own_numbers.set_text(value)}
    ></textarea>
    <p
      id="problem"
      class={if reading is :refused(_) { "danger" } else { "warning" }}
      aria-live="polite"
    >
      if reading is :refused(refusal) { {refusal.message()} }
      if reading is :accepted(_, some(warning)) { {warning} }
    </p>
    <p id="how" class="muted">
      "Type {min_values} to {max_values} lines, each with a name, a colon and a number, or paste two columns from a spreadsheet. They stay in this browser."
    </p>
  </div>
}

view Charts(numbers: Numbers) {
  <div class="charts">
    if session.findings is some(findings) {
      <Ranked numbers={numbers} findings={findings}/>
    } else {
      <Invitation/>
      for form in Form.all {
        <Card form={form}>
          <figure class="drawn">
            <OwnChart form={form} portions={portions.of_numbers(numbers)}/>
          </figure>
        </Card>
      }
    }
  </div>
}

view Invitation() {
  <div class="banner invitation">
    <p>
      "Finish {set_size} charts, and you’ll see these through your own eyes, with advice on which to use."
    </p>
    <button
      class="primary"
      on.click={
        session.play()
        own_numbers.close()
      }
    >
      if session.current.guesses.is_empty() { "Test my eyes" } else { "Carry on" }
    </button>
  </div>
}

view Ranked(numbers: Numbers, findings: Findings) {
  standings = findings.standings

  <p class="banner advice" role="status">{advice.in_words(standings, numbers)}</p>
  for standing in standings key standing.score.form {
    score = standing.score
    <Card form={score.form}>
      <p class="standing">
        "Place "
        <b class="place">{verdict.place(standings, standing)}</b>
        ", with an average miss of "
        <b class="error">{verdict.score_text(score)}</b> " points"
      </p>
      <DrawnAndSeen form={score.form} numbers={numbers} findings={findings}/>
      for gap in gaps.fine_gaps(numbers, score.error) key gap.larger.name {
        <p class="gap">
          "The gap between " <bdi>{gap.larger.name}</bdi> " and " <bdi>{gap.smaller.name}</bdi>
          " is within your average miss."
        </p>
      }
    </Card>
  }
}

view DrawnAndSeen(form: Form, numbers: Numbers, findings: Findings) {
  live eye = findings.sight_of(form).eye
  live drawn = portions.of_numbers(numbers)

  if @eye.has_steady_bend() {
    seen = portions.bent(numbers, @eye.power)
    <div class="pair">
      <figure class="drawn">
        <figcaption>"What you’d draw"</figcaption>
        <OwnChart form={form} portions={@drawn} twin={seen}/>
      </figure>
      <figure class="seen">
        <figcaption>"What you seem to see"</figcaption>
        <OwnChart form={form} portions={seen} twin={@drawn}/>
      </figure>
    </div>
    <p class="bend">
      "You have a steady bend with {form.in_prose()}, so the redrawing raises each share of the largest to the power {@eye.power.to_fixed(2)}."
    </p>
  } else {
    <figure class="drawn"><OwnChart form={form} portions={@drawn}/></figure>
    <p class="bend">"You have no steady bend with {form.in_prose()}, so they aren’t redrawn."</p>
  }
}

view Card(form: Form, children: view()) {
  <section class="paper card-{form.name}">
    <h2><FormIcon form={form}/>{form.title}</h2>
    children()
  </section>
}
