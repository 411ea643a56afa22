// The words that say where an answer leaves her.
import ../rules/drill { Drill, Lesson }
import ../rules/level { fits_per_level, level_at, top_rung }

// A fit has no lesson.
pub fn consequence(drill: Drill, lesson: Lesson?) -> Text {
  if lesson is some(:slipped(_)) { return "You'll get more cases like this one." }
  if lesson is not none and drill.is_repeat_next() {
    return "Next, have another go at a problem that you missed earlier."
  }

  if lesson is not none { return "Have another go at the same kind of question." }
  if drill.round.is_hinted {
    return "That fits. You had a hint, so your level stays where it is."
  }

  if drill.rung == top_rung {
    return "You're at the top of the ladder. The breakfast show is yours."
  }

  climbed = drill.rung % fits_per_level
  if climbed == 0 {
    return "Promoted to {drill.level().title}! {drill.level().brings}."
  }

  left = fits_per_level - climbed
  goal = if drill.rung + left == top_rung { "the top" } else { level_at(drill.rung + left).title }
  "{left} more like that to reach {goal}."
}
