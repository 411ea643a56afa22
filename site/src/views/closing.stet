// The closing graphic: how each of the shift's shows ended, and how her habits are changing.
import ../rules/drill { Drill }
import ../rules/habits
import ../rules/round { Mark }
import ../rules/timing { written }
import ../words/lesson
import ../words/report

pub view Closing(drill: Drill, on.next_shift) {
  <article>
    <p class="kicker">"End of the shift · {drill.level().title}"</p>
    <h2 class="headline" tabindex="-1" autofocus>{report.headline(drill.shift)}</h2>
    <p class="prose">{report.totals(drill.shift)}</p>
    <div class="graphics">
      <Endings shift={drill.shift}/>
      <Habits marks={drill.earlier + drill.shift}/>
    </div>
    <footer>
      <button class="primary" on.click={on.next_shift()}>"Start the next shift"</button>
      if habits.commonest(drill.shift) is some(slip) {
        <p><span class="kicker">"Tape this to the desk"</span>" "<q>{lesson.remedy(slip)}</q></p>
      }
    </footer>
  </article>
}

view Endings(shift: List<Mark>) {
  live commonest = habits.commonest(shift)

  // The longest bar takes this share of the width, which leaves room for its label.
  live longest = max(shift.map(mark => mark.lateness.abs()).max() else 0, 30)
  live percent_per_second = 36.0 / F64(@longest)

  <figure>
    <h3>"How your shows ended"</h3>
    <p class="legend">
      "Each miss, to scale."
      if @commonest is not none { " Those from your commonest slip are red." }
    </p>
    <div class="ending sides" aria-hidden="true">
      <div><span>"← Dead air"</span><b>"60:00"</b><span>"Chopped →"</span></div>
    </div>
    <ol>
      for position, mark in shift key position {
        <li class="ending" class.blamed={@commonest is some(slip) and mark.slips.has(slip)}>
          <small>"{position + 1}"</small>
          <span class="cause">{report.cause(mark)}</span>
          <div class="lane">
            if mark.fits() {
              <i class="dot" class.hinted={mark.is_hinted}></i>
            } else {
              <div
                class="miss"
                class.early={mark.lateness < 0}
                style.width="{F64(mark.lateness.abs()) * @percent_per_second}%"
              >
                <b>{written(mark.lateness.abs())}</b>
                <span class="sr-only">
                  if mark.lateness < 0 { " of dead air" } else { " chopped" }
                </span>
              </div>
            }
          </div>
        </li>
      }
    </ol>
  </figure>
}

view Habits(marks: List<Mark>) {
  live problems = if marks.size == 1 { "problem" } else { "{marks.size} problems" }

  <figure>
    <h3>"Your habits"</h3>
    <p class="legend">
      "The traps in your last {@problems}, oldest first: "
      <span><i class="slipped"></i>" slipped, "</span>
      <span><i class="cleared"></i>" cleared unaided."</span>
    </p>
    <ol>
      for habit in habits.tally(marks) {
        <li class="habit" class.blamed={habit.trend() == :stubborn}>
          <b>{habit.slip.label}</b>
          <em>{report.trend_name(habit.trend())}</em>
          <span class="outcomes">
            for position, outcome in habit.outcomes key position {
              <i class={if outcome == :slipped { "slipped" } else { "cleared" }}></i>
            }
          </span>
          if not habit.outcomes.is_empty() {
            <small>"Slipped {habit.times_made()} of {habit.outcomes.size}"</small>
          }
        </li>
      }
    </ol>
  </figure>
}
