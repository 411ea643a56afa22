// The sums: set up as a hint before she answers, and worked through afterward.
import ../rules/diagnosis
import ../rules/problem { Problem }
import ../rules/round { Mark }
import ../rules/working { Theory, work }
import ../words/lesson

pub view Hint(problem: Problem) {
  <section class="hint" aria-label="Hint">
    <h3 class="kicker">"Hint"</h3>
    <Sums problem={problem} hides_answer={true}/>
  </section>
}

pub view Review(problem: Problem, mark: Mark) {
  live theory = if mark.is_timed_out { none } else { diagnosis.diagnose(problem, mark.lateness) }

  <section class="review" aria-label="The working">
    if @theory is some(theory) {
      <div class="lesson">
        <p class="kicker">
          if theory.slips.size > 1 { "Two likely slips" } else { "The likely slip" }
        </p>
        for slip in theory.slips {
          <h3>{slip.label}</h3>
          <p>"{lesson.what_happened(slip)} "<em>{lesson.remedy(slip)}</em></p>
        }
      </div>
    } else if mark.is_timed_out {
      <div class="lesson">
        <h3>"Out of time"</h3>
        <p>
          "With nothing cued, the rest of the show played early. Work out the gap before you go live, and then you need only take off the overrun."
        </p>
      </div>
    } else if not mark.fits() {
      <div class="lesson">
        <h3>"Not one of the usual slips"</h3>
        <p>
          "None of the slips that this page knows gives that answer. Check your sums against these, a line at a time."
        </p>
      </div>
    }
    <div class="workings">
      if @theory is some(theory) {
        <div class="mistaken">
          <h3 class="kicker">"How it goes wrong"</h3><Sums problem={problem} theory={theory}/>
        </div>
      }
      <div class="correct"><h3 class="kicker">"How it works out"</h3><Sums problem={problem}/></div>
    </div>
  </section>
}

// A sum with a single term is left out, and a result that differs from the correct one is red.
view Sums(problem: Problem, theory: Theory = Theory {}, hides_answer: Bool = false) {
  live correct = work(problem, Theory {})

  <ol>
    for position, sum in work(problem, theory) key position {
      if @correct[position].terms.size < 2 { continue }
      is_hidden = hides_answer and position == @correct.size - 1
      <li>
        <small>{lesson.step_name(sum.step)}</small>
        <span class="sum">
          "{sum.written()} = "
          <b class.wrong={sum.result != @correct[position].result}>
            if is_hidden { "?" } else { {sum.result.written()} }
          </b>
        </span>
      </li>
    }
  </ol>
}
