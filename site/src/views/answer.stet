// The controls with which she answers.
import ../rules/problem { Answer, Changes, Problem, longest_item }
import ../rules/timing { hour, is_bare_number, read_clock, read_length, spoken, written }

pub view AnswerControls(problem: Problem, changes: Changes, on.answer: Answer) {
  if problem.question == :pick {
    <Crate problem={problem} on.answer={on.answer(value)}/>
  } else {
    <TimeForm
      problem={problem}
      on.time={on.answer(
        if problem.question == :rescue { :rescue(changes, value) } else { :time(value) }
      )}
    />
  }
}

view Crate(problem: Problem, on.answer: Answer) {
  // The list takes the focus and not its first song, which a second Enter would then play.
  <ul id="answer" class="crate" aria-label="Songs to choose from" tabindex="-1" autofocus>
    for position, song in problem.crate key position {
      <li>
        <button class="plain" on.click={on.answer(:song(position))}>
          <span><b>{song.title}</b>" "<small>{song.credit}</small></span>
          " "
          <strong>{written(song.length)}</strong>
        </button>
      </li>
    }
  </ul>
}

view TimeForm(problem: Problem, on.time: Int) {
  var typed = ""
  var is_refused = false
  live is_clock = problem.question == :start
  live seconds = if @is_clock { read_clock(@typed) } else { read_length(@typed) }

  fn submit() {
    if @seconds is some(seconds) and problem.fill(:time(seconds)) is not none {
      on.time(seconds)
    } else {
      @is_refused = true
    }
  }

  <form class="time-form" on.submit={submit()}>
    <label for="answer">
      if @is_clock { "Start at" } else { "Talk for" }
    </label>
    <input
      id="answer"
      inputmode="decimal"
      autocomplete="off"
      placeholder={if @is_clock { "mm:ss" } else { "m:ss" }}
      aria-describedby="reading"
      aria-invalid={@is_refused}
      autofocus
      value={edit @typed}
      on.input={@is_refused = false}
    />
    <button class="primary">"Play it out"</button>
    <p id="reading">
      if @is_refused {
        <span role="alert">{refusal(problem, @typed, @seconds)}</span>
      } else if @seconds is some(seconds) {
        if @is_clock { "{written(seconds)} on the studio clock" } else { {spoken(seconds)} }
      }
    </p>
  </form>
}

fn refusal(problem: Problem, typed: Str, seconds: Int?) -> Text {
  match (problem.question, seconds) {
    (:start, none) => "Type a time on the clock, such as 52:05."
    (:start, _) =>
      "Give a time on the clock, from {written(problem.slot_starts_at())} to {written(hour)}."
    (_, none) if is_bare_number(typed) =>
      "Put a point or a colon between the minutes and the seconds, such as 4.05."
    (_, none) => "Type minutes and seconds, such as 4:05."
    else => "Give the length of your link, which can be up to {written(longest_item)}."
  }
}
