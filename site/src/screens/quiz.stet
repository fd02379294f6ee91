import icons { Icon }
import ../charts/chart { Chart }
import ../charts/picture { Picture }
import ../deck { set_size }
import ../game { Position }
import ../ledger { Ledger }
import ../session

pub view Quiz(position: Position) {
  live question = session.current.question_at(position)
  live ledger = session.current.ledger_for(position, @question)
  live tag = if session.guess is some(guess) { "{guess}%" } else { "?" }

  <main class="quiz">
    <Progress current={position % set_size} answered={session.current.answered_in_set()}/>
    <div class="paper sheet">
      <figure key={position}>
        <figcaption>{@ledger.topic.title}</figcaption>
        <Chart form={@question.form} picture={Picture { ledger: @ledger, smaller_tag: @tag }}/>
      </figure>
      <GuessForm position={position} ledger={@ledger} hint={@question.form.hint}/>
    </div>
  </main>
}

view Progress(current: Int, answered: Int) {
  <header>
    <p class="count" role="status">"Chart {current + 1} of {set_size}"</p>
    <div class="bunting" aria-hidden="true">
      for at in 0..set_size {
        <span class.answered={at < answered} class.current={at == current}></span>
      }
    </div>
    <button class="ghost" on.click={session.pause()}><Icon name={icons.pause}/>"Pause"</button>
  </header>
}

view GuessForm(position: Position, ledger: Ledger, hint: Str) {
  // On a touch screen, focusing the field would raise a keyboard over the chart.
  var is_touch = Window.matches_media("(pointer: coarse)")
  live is_mistyped = session.guess is none and not session.typed.is_blank()

  fn focus_field() {
    if not @is_touch and session.current.is_playing { Window.focus("guess") }
  }

  <form
    on.submit={
      session.answer(position)
      focus_field()
    }
  >
    <hgroup>
      <h1>
        "Count " <b class="larger">{ledger.name(ledger.larger)}</b> " as 100%. What about "
        <b class="smaller">{ledger.name(ledger.smaller)}</b> "?"
      </h1>
      <p>{hint}</p>
    </hgroup>
    <div class="entry">
      <input
        id="guess"
        aria-label="Your guess"
        aria-describedby="advice"
        aria-invalid={@is_mistyped}
        inputmode="numeric"
        autocomplete="off"
        autofocus={not @is_touch}
        value={session.typed}
        on.input={session.set_typed(value)}
      />
      <span aria-hidden="true">"%"</span>
    </div>
    <Slider/>
    <p id="advice" class.danger={@is_mistyped} aria-live="polite">
      if @is_mistyped {
        "Use a whole number from 0 to 100."
      } else {
        "Slide or type. Go by eye, and don’t measure."
      }
    </p>
    <footer>
      <button
        type="button"
        class="large"
        disabled={position % set_size == 0}
        on.click={
          session.go_back()
          focus_field()
        }
      >
        "Back"
      </button>
      <button class="primary large" disabled={session.guess is none}>
        if position % set_size == set_size - 1 { "See my ranking" } else { "Next" }
      </button>
    </footer>
  </form>
}

// It waits at zero, since a starting guess would pull the answers toward itself.
view Slider() {
  live shown: Int = session.guess else 0

  <div class="slider" class.unset={session.guess is none}>
    <input
      type="range"
      aria-label="Slide to your guess"
      min="0"
      max="100"
      value={@shown}
      on.input={session.set_typed("{value}")}
    />
    <span aria-hidden="true">"0%"</span>
    <span aria-hidden="true">"100%"</span>
  </div>
}
