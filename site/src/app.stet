import ./rules/drill
import ./views/chart { Chart }
import ./words/question

var problem = drill.opening().round.problem

view Page() {
  <div class="paper light">
    <header class="masthead">
      <h1>"Finish on the Hour"</h1>
      <p>"A back-timing drill for volunteer presenters"</p>
    </header>
    <main>
      <h2 class="headline">{question.headline(@problem)}</h2>
      <p class="prose">{question.briefing(@problem)}</p>
      <Chart problem={@problem}/>
    </main>
  </div>
}
