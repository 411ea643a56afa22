// Her place on the ladder, and the slips that she's practicing.
import ../rules/drill { Drill }
import ../rules/level { Level, fits_per_level }

pub view Standing(drill: Drill) {
  <section>
    <h2 class="kicker">"Level {drill.level().number()} of {Level.all.size}"</h2>
    <ol class="ladder">
      for slot in Level.all {
        climbed = (drill.rung - Int(slot) * fits_per_level).clamp(0, fits_per_level)
        <li aria-current={slot == drill.level()}>
          <div><b>{slot.title}</b>" "<small>{slot.brings}</small></div>
          <span class="rungs" role="img" aria-label="{climbed} of {fits_per_level}">
            for rung in 0..fits_per_level { <i class.climbed={rung < climbed}></i> }
          </span>
        </li>
      }
    </ol>
  </section>
  <section>
    <h2 class="kicker">"Practicing"</h2>
    if drill.practice.is_empty() {
      <p>"Nothing for now. Make a slip, and you'll get more cases like it."</p>
    }
    <ul class="practice">
      for slip in Set.of(drill.practice) {
        <li>
          "{slip.label} "<small>"{drill.practice.count(other => other == slip)} to solve"</small>
        </li>
      }
    </ul>
  </section>
}
