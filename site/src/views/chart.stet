// The running order, with a bar for each item and a note on how the show ended.
import ../rules/playout { Bar }
import ../rules/problem { Changes, Item, Problem, Verdict, breath, judge }
import ../rules/timing { hour, spoken, written }
import ../words/outcome
import ../words/question
import ./scale { Scale }

// Until she answers, the slot has no length and the later items wait beside it. Drawn in their
// proper places, they'd let her read the answer off the axis. The bars are inked up to `clock`.
// A blank row keeps the controls below from moving under her finger when an overrun is added.
pub view Chart(problem: Problem, changes: Changes, filler: Item?, clock: Int, has_blank_row: Bool) {
  live chosen = problem.changed(changes)
  live bars = playout.play(@chosen, filler else open_slot(problem))
  live dropped = problem.after.first_where(item => changes.drops_trail and item.kind == :trail)
  live ends_at = @bars[@bars.size - 1].to
  live axis = scale.covering(problem.opens_at(), @ends_at)

  <figure class="chart">
    <div
      id="plot"
      class="plot"
      class.answered={filler is not none}
      class.rescue={problem.question == :rescue}
    >
      <div class="overlay" aria-hidden="true">
        <Rules axis={@axis}/>
        if @ends_at < min(clock, hour - breath) {
          <Stretch class="silence" from={@ends_at} to={min(clock, hour)} axis={@axis}/>
        }
      </div>
      <ol aria-label="Running order">
        for position, bar in @bars key position {
          // The trail's row was just above the ident's.
          if bar.item.kind == :ident and @dropped is some(trail) { <DroppedRow item={trail}/> }
          <Row
            bar={bar}
            axis={@axis}
            clock={clock}
            is_slot={position == problem.before.size}
            is_answered={filler is not none}
            is_first={position == 0}
          />
        }
      </ol>
      if has_blank_row { <div class="item"></div> }
      <div class="overlay">
        if filler is some(item) and clock >= max(@ends_at, hour) {
          <Annotation verdict={judge(@chosen.lateness(item))} bars={@bars} axis={@axis}/>
        } else {
          <Stretch class="playhead" from={clock} to={clock} axis={@axis}/>
        }
      </div>
      // scrolling.stet finds the plot and its end by their ids.
      <div id="plot-end"></div>
    </div>
    <figcaption>
      if filler is none {
        "Your answer will slide the dashed bars toward the news. "
      } else {
        "Each bar is labeled with its start. "
      }
      "To fit, finish on the hour or up to {spoken(breath)} early."
    </figcaption>
  </figure>
}

fn open_slot(problem: Problem) -> Item {
  title = if problem.question == :pick { "Your choice of song" } else { "You, on the mic" }
  Item { kind: :talk, title, length: 0 }
}

view Rules(axis: Scale) {
  <Stretch class="news" from={hour} to={axis.to} axis={axis}>"News"</Stretch>
  for tick in axis.ticks() {
    <div class="tick" class.on-the-hour={tick == hour} style.left="{axis.percent(tick)}%">
      <span>{written(tick)}</span>
    </div>
  }
}

view Row(bar: Bar, axis: Scale, clock: Int, is_slot: Bool, is_answered: Bool, is_first: Bool) {
  live is_open = is_slot and not is_answered
  live played_to = min(bar.to, clock)

  <li class="item kind-{bar.item.kind.name}" class.slot={is_slot}>
    <div class="name">
      <b>{bar.item.title}</b>" "<small>{question.small_print(bar.item)}</small>
    </div>
    <div class="length">
      if @is_open { "?" } else { {written(bar.item.length)} }
    </div>
    <div class="track">
      <Stretch
        class={if @is_open { "unknown" } else { "bar" }}
        from={bar.from}
        to={bar.to}
        axis={axis}
      >
        if is_answered or is_first { <span class="starts">{written(bar.from)}</span> }
      </Stretch>
      if bar.from < min(@played_to, hour) {
        <Stretch class="heard" from={bar.from} to={min(@played_to, hour)} axis={axis}/>
      }
      if max(bar.from, hour) < @played_to {
        <Stretch class="lost" from={max(bar.from, hour)} to={@played_to} axis={axis}/>
      }
    </div>
  </li>
}

// It has no length and no bar, but keeps its row, so that the controls below don't move.
view DroppedRow(item: Item) {
  <li class="item dropped">
    <div class="name"><b>{item.title}</b>" "<small>{question.small_print(item)}</small></div>
    <div class="length">"–"</div>
    <div class="track"><span class="kicker">"Dropped"</span></div>
  </li>
}

// A bracket under the seconds that were marked, with a line from it to a few words.
view Annotation(verdict: Verdict, bars: List<Bar>, axis: Scale) {
  (from, to) = playout.annotated(verdict)
  middle = (axis.percent(from) + axis.percent(to)) / 2.0
  is_on_right = middle < 50.0

  <div class="annotation" class.fits={verdict is :fits(_)}>
    <Stretch class="bracket" from={from} to={to} axis={axis}/>
    <p class.on-right={is_on_right} style.width="{max(middle, 100.0 - middle)}%">
      <strong>{outcome.annotation(verdict)}</strong>
      " "
      <span>{outcome.detail(verdict, bars)}</span>
    </p>
  </div>
}

// Everything that stands for a stretch of time is placed by this one view.
view Stretch(from: Int, to: Int, axis: Scale, children: view() = view() {}, ...div) {
  <div
    style.left="{axis.percent(from)}%"
    style.width="{axis.percent(to) - axis.percent(from)}%"
    ...
  >
    children()
  </div>
}
