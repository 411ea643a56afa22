// The running order, with a bar for each item.
import ../rules/playout { Bar }
import ../rules/problem { Item, Problem }
import ../rules/timing { hour, written }
import ../words/question
import ./scale { Scale }

// Until she answers, the slot has no length and the later items wait beside it. Drawn in their
// proper places, they'd let her read the answer off the axis.
pub view Chart(problem: Problem) {
  live bars = playout.play(problem, open_slot(problem))
  live axis = scale.covering(problem.opens_at(), hour)

  <figure class="chart">
    <div class="plot">
      <div class="overlay" aria-hidden="true"><Rules axis={@axis}/></div>
      <ol aria-label="Running order">
        for position, bar in @bars key position {
          is_slot = position == problem.before.size
          <Row bar={bar} axis={@axis} is_slot={is_slot} shows_time={position == 0}/>
        }
      </ol>
    </div>
    <figcaption>
      "Your answer puts the outlines in their places. To fit, finish on the hour or up to 2 seconds early."
    </figcaption>
  </figure>
}

fn open_slot(problem: Problem) -> Item {
  title = if problem.question == :pick { "Your choice of song" } else { "You, on the mic" }
  Item { kind: :talk, title, length: 0 }
}

view Rules(axis: Scale) {
  <Stretch class="news" from={hour} to={axis.to} axis={axis}>"News"</Stretch>
  for tick in axis.ticks() {
    <div class="tick" class.on-the-hour={tick == hour} style.left="{axis.percent(tick)}%">
      <span>{written(tick)}</span>
    </div>
  }
}

view Row(bar: Bar, axis: Scale, is_slot: Bool, shows_time: Bool) {
  <li class="item" class.slot={is_slot}>
    <div class="name"><b>{bar.item.title}</b><small>{question.small_print(bar.item)}</small></div>
    <div class="length">
      if is_slot { "?" } else { {written(bar.item.length)} }
    </div>
    <div class="track">
      <Stretch
        class={if is_slot { "unknown" } else { "bar" }}
        from={bar.from}
        to={bar.to}
        axis={axis}
      >
        if shows_time { <span class="starts">{written(bar.from)}</span> }
      </Stretch>
    </div>
  </li>
}

// Everything that stands for a stretch of time is placed by this one view.
view Stretch(from: Int, to: Int, axis: Scale, children: view(), ...div) {
  <div
    style.left="{axis.percent(from)}%"
    style.width="{axis.percent(to) - axis.percent(from)}%"
    ...
  >
    children()
  </div>
}
