// One problem, from its question to its verdict.
import ../rules/problem { judge }
import ../rules/round { Round }
import ../studio
import ../words/outcome
import ../words/question
import ./answer { AnswerControls }
import ./chart { Chart }

pub view Desk(round: Round) {
  live mark = round.mark()

  <article>
    <header aria-live="polite">
      if @mark is some(mark) {
        <h2 class="headline">{outcome.headline(judge(mark.lateness))}</h2>
      } else {
        <h2 class="headline">{question.headline(round.problem)}</h2>
        <p class="prose">{question.briefing(round.problem)}</p>
      }
    </header>
    <Chart problem={round.problem}/>
    if @mark is none {
      <AnswerControls problem={round.problem} on.answer={studio.make(:answer(value))}/>
    } else {
      <button class="primary" autofocus on.click={studio.deal_next()}>"Next problem"</button>
    }
  </article>
}
