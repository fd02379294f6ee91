import icons { Icon }
import widgets/toasts
import ../answers { answers_of, left_out_ratios }
import ../deck { set_size }
import ../findings { Findings }
import ../own_numbers
import ../session
import ../slip_notes
import ../verdict
import ./eyes { Eyes }
import ./league { League }
import ./review { Review }

pub view Results(findings: Findings) {
  live answers = answers_of(session.current)
  live strike_count = session.current.struck.size

  <main class="results">
    <header>
      <p class="eyebrow">"Which chart fools you? After {@answers.size} charts:"</p>
      <h1 tabindex="-1" autofocus>{verdict.headline(findings.standings)}</h1>
      <p class="lead">{verdict.summary(findings.standings)}</p>
      if slip_notes.struck(@strike_count) is some(note) {
        <p>
          <span class="slips">{note}</span>
          " "
          <span>{slip_notes.left_out(left_out_ratios(session.current))}</span>
        </p>
      }
      <Actions
        postcard={verdict.postcard(findings.standings, findings.counted.size, @strike_count)}
      />
    </header>
    <League standings={findings.standings}/>
    <Eyes findings={findings}/>
    // A chart that's open closes if another tab replaces its game.
    <Review key={session.current.seed} answers={@answers}/>
    <footer>
      "After William Cleveland and Robert McGill’s 1984 experiments in graphical perception. Your guesses stay in this browser."
    </footer>
  </main>
}

view Actions(postcard: Text) {
  live left = set_size - session.current.answered_in_set()

  <div class="row">
    if session.current.has_more() {
      <button class="primary" on.click={session.play()}>
        "Sharpen it with {@left.with_noun("more chart", "more charts")}"
      </button>
    }
    <button on.click={own_numbers.open()}>"Try my own numbers"</button>
    <button on.click={copy_text(postcard)}><Icon name={icons.clipboard}/>"Copy my ranking"</button>
    <button class="ghost" on.click={session.start_over()}>"Start over"</button>
  </div>
}

action copy_text(text: Text) {
  skip if running

  if await Clipboard.write(text) {
    toasts.show("Copied, ready to paste.", kind: :success)
  } else {
    toasts.show("This browser wouldn’t copy it.", kind: :error)
  }
}
