// A studio clock, whose ring has a dot for each of the minute's sixty seconds.
import ../rules/timing { hour, written }

pub view StudioClock(time: Int) {
  <svg viewBox="-100 -100 200 200" role="img" aria-label="The studio clock reads {written(time)}">
    <circle class="rim" r="98"/>
    for second in 0..60 {
      <g transform="rotate({second * 6})">
        <circle class="second" class.lit={second <= time % 60} cy="-80" r="2.6"/>
        if second % 5 == 0 { <line y1="-98" y2="-89"/> }
      </g>
    }
    <text class="time" class.over={time > hour} y="10">{written(time)}</text>
    <text y="34">
      if time < hour { "past the hour" } else { "The news is on" }
    </text>
  </svg>
}
