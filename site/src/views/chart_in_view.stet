// Keeps the chart on the screen as her answer plays out, and as its verdict appears.
import browser
import ../studio
import ./chart

// About how long a phone's keyboard takes to slide away.
const keyboard_closing = 400ms

pub view ChartInView() {
  var last_phase = studio.phase
  var scrolled_to = 0.0

  task follow {
    restart on studio.phase

    // A page that has just been opened starts at its question.
    previous = replace(edit @last_phase, studio.phase)
    if previous == studio.phase { return }

    @scrolled_to = window.scroll_y
    await next_draw()
    chart.bring_into_view()
    if previous == :answering {
      await sleep(keyboard_closing)
      chart.bring_into_view()
    }
  }

  // The page gets shorter as the controls or the lesson go, and would pull the chart down with it.
  <div class="prop" style.top="{@scrolled_to}px"></div>
}
