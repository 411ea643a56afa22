// Keeps the chart on the screen as her answer plays out, and as its verdict appears.
import browser
import ../playback
import ../rules/round { Round }
import ./chart

type Phase = asking | playing | verdict

table phase_of(is_answered: Bool, is_playing: Bool) -> Phase {
  false | _     => :asking
  true  | true  => :playing
  true  | false => :verdict
}

// About how long a phone's keyboard takes to slide away.
const keyboard_closing = 400ms

pub view ChartInView(round: Round) {
  live phase = phase_of(round.filler is not none, playback.clock is not none)
  var last_phase = @phase
  var scrolled_to = 0.0

  task follow {
    restart on @phase

    // A page that has just been opened starts at its question.
    previous = replace(edit @last_phase, @phase)
    if previous == @phase { return }

    @scrolled_to = window.scroll_y
    await next_draw()
    chart.bring_into_view()
    if previous == :asking {
      await sleep(keyboard_closing)
      chart.bring_into_view()
    }
  }

  // The page gets shorter as the controls or the lesson go, and would pull the chart down with it.
  <div class="prop" style.top="{@scrolled_to}px"></div>
}
