import ../ranking
import ../session
import ../verdict
import ./eyes { Eyes }
import ./league { League }
import ./review { Review }

pub view Results() {
  live answers = session.current.answers()
  live standings = ranking.of_answers(@answers)

  <main class="results">
    <header>
      <p class="eyebrow">"Which chart fools you? After {@answers.size} charts:"</p>
      <h1 tabindex="-1" autofocus>{verdict.headline(@standings)}</h1>
      <p class="lead">{verdict.summary(@standings)}</p>
    </header>
    <League standings={@standings}/>
    <Eyes answers={@answers} forms={@standings.map(it => it.score.form)}/>
    <Review answers={@answers}/>
  </main>
}
