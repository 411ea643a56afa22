// The sums: set up as a hint before she answers, and worked through afterward.
import ../rules/drill { Lesson }
import ../rules/problem { Problem, Question }
import ../rules/round { Round }
import ../rules/slips { Theory }
import ../rules/working { work }
import ../words/lesson
import ../words/outcome
import ../words/question

pub view Hint(problem: Problem) {
  <section class="hint" aria-label="Hint">
    <h3 class="kicker">"Hint"</h3>
    if problem.question == :rescue {
      (changes, _) = problem.suggested_rescue()
      <p>
        "One rescue that works: {question.instructions(problem, changes)}. These are its sums, but you can still answer another way."
      </p>
      <Sums problem={problem.changed(changes)} hides_answer={true}/>
    } else {
      <Sums problem={problem} hides_answer={true}/>
    }
  </section>
}

pub view Review(round: Round, taught: Lesson?) {
  <section class="review" aria-label="The working">
    if round.overtaken_plan is not none and round.filler is some(filler) {
      <p class="late-change">
        {outcome.late_change(round.plan_she_used(), round.order_played(), filler)}
      </p>
    }
    if taught is some(cause) {
      <Explanation cause={cause} asked={round.problem.question}/>
    }
    <div class="workings">
      if taught is some(:slipped(theory)) {
        <div class="mistaken">
          <h3 class="kicker">
            "How it goes wrong"
            if round.overtaken_plan is not none { ", on the old plan" }
          </h3>
          <Sums problem={round.plan_she_used()} theory={theory}/>
        </div>
      }
      <div class="correct">
        <h3 class="kicker">
          "How it works out"
          if round.overtaken_plan is not none { ", on the new plan" }
        </h3>
        <Sums problem={round.order_played()}/>
      </div>
    </div>
  </section>
}

view Explanation(cause: Lesson, asked: Question) {
  <div class="lesson">
    match cause {
      :slipped(theory) => {
        <p class="kicker">{lesson.slips_heading(theory.slips.size)}</p>
        for slip in theory.slips {
          <h3>{slip.label}</h3>
          <p>"{lesson.what_happened(slip)} "<em>{lesson.remedy(slip)}</em></p>
        }
      }
      :unknown_slip => {
        <h3>{lesson.unknown_slip_heading}</h3>
        <p>{lesson.unknown_slip}</p>
      }
      :out_of_time => {
        <h3>{lesson.out_of_time_heading}</h3>
        <p>{lesson.out_of_time(asked)}</p>
      }
    }
  </div>
}

// A sum with a single term is left out, and a result that differs from the correct one is red.
view Sums(problem: Problem, theory: Theory = Theory {}, hides_answer: Bool = false) {
  live correct = work(problem, Theory {})

  <ol>
    for position, sum in work(problem, theory) key position {
      if @correct[position].terms.size < 2 { continue }
      is_hidden = hides_answer and position == @correct.size - 1
      <li>
        <small>{lesson.step_name(sum.step)}</small>
        <span class="sum">
          "{sum.written()} = "
          <b class.wrong={sum.result != @correct[position].result}>
            if is_hidden { "?" } else { {sum.result.written()} }
          </b>
        </span>
      </li>
    }
  </ol>
}
