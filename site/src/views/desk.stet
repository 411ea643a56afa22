// One problem, from its question to its verdict.
import ../rules/problem { judge }
import ../rules/round { Round }
import ../rules/timing { hour }
import ../studio
import ../words/outcome
import ../words/question
import ./answer { AnswerControls }
import ./chart { Chart }

pub view Desk(round: Round) {
  live mark = round.mark()
  live clock = if @mark is some(mark) {
    hour + max(mark.lateness, 0)
  } else {
    round.problem.opens_at()
  }

  <article>
    <header aria-live="polite">
      if @mark is some(mark) {
        <h2 class="headline">{outcome.headline(judge(mark.lateness))}</h2>
      } else {
        <h2 class="headline">{question.headline(round.problem)}</h2>
        <p class="prose">{question.briefing(round.problem)}</p>
      }
    </header>
    <Chart problem={round.problem} filler={round.filler} clock={@clock}/>
    if @mark is none {
      <AnswerControls problem={round.problem} on.answer={studio.make(:answer(value))}/>
    } else {
      <button class="primary" autofocus on.click={studio.deal_next()}>"Next problem"</button>
    }
  </article>
}
