// The producer's voice in her headphones, while a guest is on the air.
import ../rules/problem { Question }
import ../rules/round { Round }
import ../rules/timing { written }
import ../words/question

pub view Standby(asked: Question, on.go_live) {
  live loss = if asked == :rescue { "all" } else { "some" }

  <div class="talkback">
    <span class="lamp kicker">"Standby"</span>
    <p>
      "“This one's a talker. Work out your gap as planned, and be ready to lose {@loss} of it.”"
    </p>
  </div>
  <p class="actions">
    <button class="primary" autofocus on.click={on.go_live()}>"Go live"</button>
    <small>"The clock will run, and you must answer before the guest finishes."</small>
  </p>
}

pub view Talkback(round: Round) {
  seconds_left = round.seconds_left() else return

  <div class="talkback" class.running={round.is_clock_running()}>
    <span class="lamp kicker">
      if round.is_clock_running() { "On air" } else { "Stopped" }
    </span>
    <p role="alert" key={round.problem.gap}>"“{question.talkback(round.problem)}”"</p>
    <span role="timer"><b>{written(seconds_left)}</b>" to decide"</span>
  </div>
}
