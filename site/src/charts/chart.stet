import ../forms { Form }
import ./balloons { Balloons }
import ./bars { Aligned, Stacked }
import ./picture { Picture, height, width }
import ./pie { Pie }
import ./shades { Shades }

pub view Chart(form: Form, picture: Picture) {
  ledger = picture.ledger

  <svg
    class="chart form-{form.name} topic-{ledger.topic.name}"
    class.redrawn={picture.is_redrawn}
    viewBox="0 0 {width} {height}"
    role="img"
    aria-label="{form.title}, with {ledger.name(ledger.smaller)} and {ledger.name(ledger.larger)} marked"
  >
    match form {
      :aligned => <Aligned picture={picture}/>
      :stacked => <Stacked picture={picture}/>
      :slices => <Pie picture={picture}/>
      :balloons => <Balloons picture={picture}/>
      :shades => <Shades picture={picture}/>
    }
  </svg>
}
