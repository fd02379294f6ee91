// Redraws one of the player's charts as she seems to see it.
import widgets/tabs
import ../answers { Answer }
import ../charts/chart { Chart }
import ../charts/picture { Picture }
import ../findings { Findings, Sight }
import ../forms { Form }
import ../perception { Eye }
import ../session
import ./curve { Curve }
import ./form_icon { FormIcon }

// The tabs are in the ranking's order. Until one is chosen, the form with the most error is shown.
pub view Eyes(findings: Findings) {
  var chosen: Form? = none
  live forms = findings.standings.map(it => it.score.form)
  live shown = @chosen else @forms[@forms.size - 1]
  live sight = findings.sight_of(@shown)

  <section class="paper" aria-labelledby="eyes">
    <h2 id="eyes">"Through your eyes"</h2>
    <tabs.Tabs
      id="forms"
      aria-label="Form to redraw"
      items={@forms}
      selected={@shown}
      on.select={@chosen = value}
    >
      view label(form) {
        <FormIcon form={form}/>
        {form.title}
      }
    </tabs.Tabs>
    <tabs.Panel id="forms">
      <Perceived sight={@sight}/>
    </tabs.Panel>
  </section>
}

view Perceived(sight: Sight) {
  (eye, answers) = (sight.eye, sight.answers)
  example = eye.best_example(answers) else return

  <div class="perceived">
    <BeforeAndAfter eye={eye} example={example}/>
    <Curve eye={eye} answers={answers}/>
    <Explanation eye={eye} example={example} count={answers.size}/>
  </div>
}

view BeforeAndAfter(eye: Eye, example: Answer) {
  live drawn = session.current.ledger_for(example.position, example.question)
  live seen = eye.redraw(@drawn)

  (form, ratio) = (example.question.form, example.question.ratio)

  <figure class="drawn">
    <figcaption>"What Odile drew"</figcaption>
    <Chart form={form} picture={Picture { ledger: @drawn, smaller_tag: "{ratio}%", twin: @seen }}/>
  </figure>
  <figure class="seen">
    <figcaption>"What you seem to see"</figcaption>
    <Chart
      form={form}
      picture={Picture {
        ledger: @seen,
        smaller_tag: "{eye.sees_whole(ratio)}%",
        twin: @drawn,
        is_redrawn: true,
      }}
    />
  </figure>
}

view Explanation(eye: Eye, example: Answer, count: Int) {
  (form, ratio) = (example.question.form.in_prose(), example.question.ratio)

  <div class="explanation">
    <h3>
      match eye.lean {
        :exact => "You see {form} just as they’re drawn."
        :unsteady => "With {form}, no steady bend explains your misses."
        :swells => "With {form}, small values look bigger to you than they are."
        :shrinks => "With {form}, small values look smaller to you than they are."
      }
    </h3>
    <p class="example">
      "In this chart the truth was {ratio}%, and you guessed {example.guess}%. The curve fitted to all {count} of your guesses puts it at {eye.sees_whole(ratio)}%."
    </p>
    <p>
      "The redrawing bends every value along that curve, and the dashed outline shows the smaller value in its true proportion to the larger."
      if eye.lean == :unsteady { " The curve is a loose fit, so take it lightly." }
    </p>
    <p class="power">
      "The curve raises each ratio to the power "
      <b>{eye.power.to_fixed(2)}</b>
      ". A perfect eye has 1.00."
      if example.question.form == :balloons { " Going by width in place of area would give 0.50." }
    </p>
  </div>
}
