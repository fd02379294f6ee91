// "Try my own numbers": a box to type them in, and what they look like in each form.
import icons { Icon }
import ../charts/own_chart { OwnChart }
import ../forms { Form }
import ../numbers { Numbers, Refusal }
import ../own_numbers
import ../portions
import ./league { FormIcon }

type Reading = accepted(Numbers) | refused(Refusal)

fn reading_of(text: Str) -> Reading {
  :accepted(numbers.parse(text) catch refusal { return :refused(refusal) })
}

pub view TryNumbers() {
  live reading = reading_of(own_numbers.text)

  <main class="try-numbers">
    <header>
      <button class="ghost" on.click={own_numbers.close()}>
        <Icon name={icons.arrow_left}/>
        "Back"
      </button>
      <h1 tabindex="-1" autofocus>"Try my own numbers"</h1>
    </header>
    <NumbersBox reading={@reading}/>
    if @reading is :accepted(accepted) { <Charts numbers={accepted}/> }
  </main>
}

view NumbersBox(reading: Reading) {
  <div class="paper box">
    <label for="numbers">"Your numbers"</label>
    // A browser's spelling checker may send what's typed to its maker.
    <textarea
      id="numbers"
      aria-describedby="problem how"
      aria-invalid={reading is :refused(_)}
      spellcheck="false"
      autocomplete="off"
      value={own_numbers.text}
      on.input={own_numbers.set_text(value)}
    ></textarea>
    <p id="problem" class="danger" aria-live="polite">
      if reading is :refused(refusal) { {refusal.message()} }
    </p>
    <p id="how" class="muted">
      "Type 2 to 8 lines, each with a name, a colon and a number, or paste two columns from a spreadsheet. They stay in this browser."
    </p>
  </div>
}

view Charts(numbers: Numbers) {
  <div class="charts">
    for form in Form.all {
      <section class="paper card-{form.name}">
        <h2><FormIcon form={form}/>{form.title}</h2>
        <figure class="drawn">
          <OwnChart form={form} portions={portions.of_numbers(numbers)}/>
        </figure>
      </section>
    }
  </div>
}
