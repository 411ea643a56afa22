// One problem, from its question to its verdict.
import ../rules/problem { judge }
import ../rules/round { Round }
import ../rules/timing { hour }
import ../studio
import ../words/outcome
import ../words/progress
import ../words/question
import ./answer { AnswerControls }
import ./chart { Chart }
import ./review { Hint, Review }
import ./standing { Standing }

pub view Desk() {
  <div class="desk">
    <Story round={studio.now.round}/>
    <aside><Standing drill={studio.now}/></aside>
  </div>
}

view Story(round: Round) {
  live mark = round.mark()
  live clock = if @mark is some(mark) {
    hour + max(mark.lateness, 0)
  } else {
    round.problem.opens_at()
  }

  <article>
    <header aria-live="polite">
      if round.filler is some(filler) {
        <h2 class="headline">{outcome.headline(judge(round.problem.lateness(filler)))}</h2>
        <p class="prose">{outcome.summary(round.problem, filler)}</p>
      } else {
        <h2 class="headline">{question.headline(round.problem)}</h2>
        <p class="prose">{question.briefing(round.problem)}</p>
      }
    </header>
    <Chart problem={round.problem} filler={round.filler} clock={@clock}/>
    if @mark is some(mark) {
      <p class="actions">
        <button class="primary" autofocus on.click={studio.deal_next()}>"Next problem"</button>
        <small>{progress.consequence(studio.now, mark)}</small>
      </p>
      <Review problem={round.problem} lateness={mark.lateness}/>
    } else {
      <Asking round={round}/>
    }
  </article>
}

view Asking(round: Round) {
  fn ask_for_hint() {
    studio.make(:ask_for_hint)
    Window.focus("answer")
  }

  <AnswerControls problem={round.problem} on.answer={studio.make(:answer(value))}/>
  if round.is_hinted {
    <Hint problem={round.problem}/>
  } else {
    <p class="actions">
      <button on.click={ask_for_hint()}>"Show a hint"</button>
      <small>"After a hint, this problem won't count toward your level."</small>
    </p>
  }
}
