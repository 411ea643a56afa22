// The words of the closing graphic.
import ../rules/habits { Trend }
import ../rules/round { Mark }
import ../rules/timing { written }

pub fn headline(shift: [Mark]) -> Text {
  if shift.all(mark => mark.fits()) { return "Presenter makes the news on time, every time" }
  slip = habits.commonest(shift) else return "No pattern found in presenter's misses"
  match shift.count(mark => mark.slips.has(slip)) {
    1 => "{slip.label} strikes once"
    2 => "{slip.label} strikes twice"
    times => "{slip.label} strikes {times} times"
  }
}

pub fn totals(shift: [Mark]) -> Text {
  fits = shift.filter(mark => mark.fits())
  hinted = fits.count(mark => mark.is_hinted)
  aside = if hinted > 0 { ", {hinted} of them after a hint" } else { "" }
  score = "You fitted {fits.size} of {shift.size.with_noun("show", "shows")}{aside}."
  if fits.size == shift.size { return score }

  misses = shift.filter(mark => not mark.fits())
  chopped = misses.sum(mark => max(mark.lateness, 0))
  silence = misses.sum(mark => max(-mark.lateness, 0))
  var costs = List<Text>()
  if chopped > 0 { costs.push("lost {written(chopped)} to the news") }
  if silence > 0 { costs.push("sat through {written(silence)} of dead air") }
  "{score} Listeners {costs.join(", and ")}."
}

pub fn cause(mark: Mark) -> Text {
  if mark.fits() {
    return if mark.is_hinted { "Fitted, after a hint" } else { "Fitted" }
  }

  if mark.is_timed_out { return "Out of time" }
  if mark.slips.is_empty() { "Unexplained" } else { mark.slips.map(slip => slip.label).join(" + ") }
}

pub table trend_name(trend: Trend) -> Str {
  :untried  => "Untested"
  :sound    => "No trouble"
  :fading   => "Fading"
  :stubborn => "Still catches you"
}
