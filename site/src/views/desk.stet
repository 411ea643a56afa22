// One problem, from its question to its verdict.
import browser
import ../playback
import ../rules/drill { shift_size }
import ../rules/problem { Answer, Changes, judge }
import ../rules/round { Round }
import ../studio
import ../words/outcome
import ../words/progress
import ../words/question
import ./answer { AnswerControls }
import ./changes { ChangeControls }
import ./chart { Chart }
import ./clock { StudioClock }
import ./glossary { Glossary }
import ./review { Hint, Review }
import ./scrolling { Scrolling, focus_in_place }
import ./standing { Standing }
import ./talkback { Standby, Talkback }

pub view Desk() {
  live round = studio.now.round
  live number = studio.now.problem_number()

  // This tells one problem from the next. An overrun leaves it alone, and starting over doesn't.
  live identity = (@number, @round.problem.after)

  <div class="desk">
    <article>
      <Scrolling key={@identity}/>
      <p id="question" class="kicker">
        "Problem {@number} of {shift_size}"
        if studio.now.repeated_number() is some(earlier) { " · Problem {earlier} again" }
      </p>
      <Headline round={@round}/>
      <Stage key={@identity} round={@round}/>
    </article>
    <aside>
      <StudioClock time={studio.clock}/>
      <Standing drill={studio.revealed}/>
    </aside>
  </div>
}

view Headline(round: Round) {
  <header aria-live="polite">
    if studio.phase == :reading and round.filler is some(filler) {
      <h2 class="headline">{outcome.headline(judge(round.order_played().lateness(filler)))}</h2>
      <p class="prose">
        {outcome.summary(round.problem, round.changes, filler, round.is_timed_out())}
      </p>
    } else {
      <h2 class="headline">{question.headline(round.problem)}</h2>
      <p class="prose">{question.briefing(round.problem)}</p>
    }
  </header>
}

view Stage(round: Round) {
  // These count for nothing until she answers with them.
  var selected = Changes {}

  <Chart
    problem={round.problem}
    changes={if studio.phase == :answering { @selected } else { round.changes }}
    filler={round.filler}
    clock={studio.clock}
    has_blank_row={round.has_more_to_come()}
  />
  match studio.phase {
    :answering => {
      if round.problem.question == :rescue {
        <ChangeControls problem={round.problem} changes={edit @selected}/>
      }
      if round.is_on_standby() {
        <Standby asked={round.problem.question} on.go_live={studio.make(:go_live)}/>
      } else {
        <Asking round={round} changes={@selected}/>
        if not studio.now.level().reaches(:afternoons) { <Glossary/> }
      }
    }
    :watching => {
      <p class="actions">
        <button on.mount={focus_in_place(element)} on.click={playback.stop()}>
          "Skip to the news"
        </button>
      </p>
    }
    :reading => <Marked round={round}/>
  }
}

view Asking(round: Round, changes: Changes) {
  var was_overtaken = false
  var was_hint_refused = false

  fn give(answer: Answer) {
    @was_overtaken = round.is_overtaken(answer)
    studio.make(:answer(answer))
  }

  fn ask_for_hint() {
    studio.make(:ask_for_hint)
    @was_hint_refused = not studio.now.round.is_hint_showing()
    Window.focus("answer")
  }

  <Talkback round={round}/>
  <AnswerControls problem={round.problem} changes={changes} on.answer={give(value)}/>
  if @was_overtaken {
    <p class="actions" role="alert">
      "The plan changed just as you answered, so that wasn't marked."
    </p>
  }
  if round.is_hint_showing() {
    <Hint problem={round.problem}/>
  } else {
    <p class="actions">
      <button on.click={ask_for_hint()}>"Show a hint"</button>
      <small>
        if round.is_clock_running() { "This stops the clock. " }
        if round.is_hinted {
          "You had a hint the first time, so this problem won't count toward your level."
        } else {
          "After a hint, this problem won't count toward your level."
        }
      </small>
    </p>
    if @was_hint_refused {
      <p class="actions" role="alert">
        "This browser can't save that you've had a hint, so this problem has none."
        if not studio.now.is_repeat_next() { " The next one will." }
      </p>
    }
  }
}

view Marked(round: Round) {
  live lesson = studio.now.lesson()

  <p class="actions">
    if studio.now.is_shift_full() {
      <button class="primary" on.mount={focus_in_place(element)} on.click={studio.end_shift()}>
        "See your habits"
      </button>
    } else {
      <button class="primary" on.mount={focus_in_place(element)} on.click={studio.deal_next()}>
        "Next problem"
      </button>
      <button on.click={studio.end_shift()}>"End the shift"</button>
    }
    <button on.click={studio.replay()}>"Replay"</button>
    <small>{progress.consequence(studio.now, @lesson)}</small>
  </p>
  <Review round={round} taught={@lesson}/>
}
