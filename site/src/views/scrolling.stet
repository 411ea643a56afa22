// All of the page's own scrolling: to the question when a problem arrives, and to the chart as her
// answer plays out and as its verdict appears.
import browser
import ../studio

// About how long a phone's keyboard takes to slide away.
const keyboard_closing = 400ms

// Give this a key that changes with each problem.
pub view Scrolling() {
  var last_phase = studio.phase
  var scrolled_to = 0.0

  // On a small screen, the button that brings a new problem is far below its question.
  task show_question {
    await next_draw()
    Window.scroll_into_view("question")
  }

  task follow_chart {
    restart on studio.phase

    // A page that has just been opened stays at its question.
    previous = replace(edit @last_phase, studio.phase)
    if previous == studio.phase { return }

    @scrolled_to = window.scroll_y
    await next_draw()
    show_chart()
    if previous == :answering {
      await sleep(keyboard_closing)
      show_chart()
    }
  }

  // The page gets shorter as the controls or the lesson go, and would pull the chart down with it.
  // This invisible strip reaches the bottom of her screen, so that the page still does.
  <div class="height-keeper" style.top="{@scrolled_to}px"></div>
}

// Scrolls no further than it must. A chart that's taller than the screen shows its end.
fn show_chart() {
  Window.scroll_into_view("plot")
  Window.scroll_into_view("plot-end")
}

// `autofocus` would scroll to the button, and so away from the chart.
pub fn focus_in_place(button: HTMLElement) { button.focus(prevent_scroll: true) }
