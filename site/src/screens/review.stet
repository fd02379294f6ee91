// Every guess, with a row for each ratio. Each opens the chart that it was made from.
import fields
import extra/data_table
import widgets/dialog
import ../answers { Answer }
import ../charts/chart { Chart }
import ../charts/picture { Picture }
import ../deck { Question, Ratio }
import ../forms { Form }
import ../game { Position }
import ../session
import ../slip_notes

// A miss of this many points gets the deepest tint.
const glaring_miss = 25

data Row { ratio: Ratio }
pub Row is fields.Fields

pub view Review(answers: List<Answer>) {
  var opened: Answer? = none
  live rows = answers
    .filter(answer => answer.question.form == :aligned)
    .map(answer => Row { ratio: answer.question.ratio })

  // Three sets have 18 ratios, which fit on the table's first page.
  live table = data_table.table(@rows, row => "{row.ratio}", columns(), default_sort: "ratio")

  <section class="paper" aria-labelledby="review">
    <h2 id="review">"The same {@rows.size} ratios, five times over"</h2>
    <p class="muted">
      "Here is every guess, and how far off it was. Pick one to see its chart again."
    </p>
    <data_table.Table table={@table} label="Your guesses" cards={false} class="guesses">
      view cell(row, field) {
        if answer_in(answers, row, field) is some(answer) {
          <GuessButton answer={answer} on.open={@opened = answer}/>
        } else {
          <b>"{row.ratio}%"</b>
        }
      }
    </data_table.Table>
  </section>
  if @opened is some(answer) { <SecondLook answer={answer} on.close={@opened = none}/> }
}

fn columns() -> List<data_table.Column> {
  var columns: List<data_table.Column> = [data_table.column("ratio", "Truth")]
  for form in Form.all {
    columns.push(data_table.column(form.name, form.title, sortable: false, has_data: false))
  }

  columns
}

fn answer_in(answers: [Answer], row: Row, field: Str) -> Answer? {
  question = Question { form: try Form.from_name(field), ratio: row.ratio }
  answers.first_where(answer => answer.question == question)
}

view GuessButton(answer: Answer, on.open) {
  live is_struck = session.current.struck.has(answer.position)

  miss = answer.miss()
  label = "{answer.question.form.title} at {answer.question.ratio}%: you guessed {answer.guess}%"

  <button
    class="plain guess"
    class.low={miss < 0}
    class.struck={@is_struck}
    style.--depth="{100 * min(miss.abs(), glaring_miss) / glaring_miss}%"
    aria-label={if @is_struck { "{label}, struck out" } else { label }}
    on.click={on.open()}
  >
    "{answer.guess} "
    <small>
      if miss == 0 { "exact" } else if miss > 0 { "+{miss}" } else { "−{-miss}" }
    </small>
  </button>
}

view SecondLook(answer: Answer, on.close) {
  live ledger = session.current.ledger_for(answer.position, answer.question)

  (smaller, larger, ratio) = (@ledger.smaller, @ledger.larger, answer.question.ratio)

  <dialog.Dialog aria-label="A second look" class="second-look" on.close={on.close()}>
    <h3>{@ledger.topic.title}</h3>
    <Chart
      form={answer.question.form}
      picture={Picture { ledger: @ledger, smaller_tag: "{ratio}%" }}
    />
    <p>
      "Odile’s books have {@ledger.amounts[smaller]} for {@ledger.name(smaller)} and {@ledger.amounts[larger]} for {@ledger.name(larger)}, which makes {ratio}%. "
      <b>"You guessed {answer.guess}%."</b>
    </p>
    <div class="row">
      <button autofocus on.click={on.close()}>"Close"</button>
      <StrikeOffer position={answer.position} on.done={on.close()}/>
    </div>
  </dialog.Dialog>
}

view StrikeOffer(position: Position, on.done) {
  if session.current.struck.has(position) {
    <button
      on.click={
        session.count_again(position)
        on.done()
      }
    >
      "Count it again"
    </button>
  } else if session.current.has_strike_left() {
    <button
      on.click={
        session.strike(position)
        on.done()
      }
    >
      "Strike out as a slip"
    </button>
  } else {
    <p class="muted">{slip_notes.no_strike_left}</p>
  }
}
