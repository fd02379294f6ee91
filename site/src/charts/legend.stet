// The key to a chart of the player's own numbers. It's HTML, so that a long name can wrap.
import ../portions { Portion }

pub view Legend(portions: List<Portion>) {
  <ol class="legend">
    for at, portion in portions key at {
      <li class="value value-{at}">
        <span class="numeral">"{at + 1}"</span>
        <bdi class="name">{portion.name}</bdi>
        <b class="percentage">{portion.percentage.label()}</b>
      </li>
    }
  </ol>
}
