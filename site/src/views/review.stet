// The sums: set up as a hint before she answers, and worked through afterward.
import ../rules/diagnosis
import ../rules/problem { Problem, judge }
import ../rules/working { Theory, work }
import ../words/lesson

pub view Hint(problem: Problem) {
  <section class="hint" aria-label="Hint">
    <h3 class="kicker">"Hint"</h3>
    <Sums problem={problem} hides_answer={true}/>
  </section>
}

pub view Review(problem: Problem, lateness: Int) {
  live theory = diagnosis.diagnose(problem, lateness)

  <section class="review" aria-label="The working">
    if @theory is some(theory) {
      <div class="lesson">
        <p class="kicker">
          if theory.slips.size > 1 { "Two likely slips" } else { "The likely slip" }
        </p>
        for slip in theory.slips {
          <h3>{slip.label}</h3>
          <p>"{lesson.what_happened(slip)} "<em>{lesson.remedy(slip)}</em></p>
        }
      </div>
    } else if judge(lateness) is not :fits(_) {
      <div class="lesson">
        <h3>"Not one of the usual slips"</h3>
        <p>
          "None of the slips that this page knows gives that answer. Check your sums against these, a line at a time."
        </p>
      </div>
    }
    <div class="workings">
      if @theory is some(theory) {
        <div class="mistaken">
          <h3 class="kicker">"How it goes wrong"</h3><Sums problem={problem} theory={theory}/>
        </div>
      }
      <div class="correct"><h3 class="kicker">"How it works out"</h3><Sums problem={problem}/></div>
    </div>
  </section>
}

// A sum with a single term is left out, and a result that differs from the correct one is red.
view Sums(problem: Problem, theory: Theory = Theory {}, hides_answer: Bool = false) {
  live correct = work(problem, Theory {})

  <ol>
    for position, sum in work(problem, theory) key position {
      if @correct[position].terms.size < 2 { continue }
      is_hidden = hides_answer and position == @correct.size - 1
      <li>
        <small>{lesson.step_name(sum.step)}</small>
        <span class="sum">
          "{sum.written()} = "
          <b class.wrong={sum.result != @correct[position].result}>
            if is_hidden { "?" } else { {sum.result.written()} }
          </b>
        </span>
      </li>
    }
  </ol>
}
