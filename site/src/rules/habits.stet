// Sums up her marks, slip by slip, for the closing graphic.
import ./round { Mark }
import ./slips { Slip }

pub type Outcome = slipped | cleared

// What came of each chance to make a slip, oldest first. Only an unaided fit clears a trap. A fit
// after a hint, or a miss for some other reason, says nothing about it.
pub data Habit { key slip: Slip, outcomes: List<Outcome> }

pub fn Habit.times_made(self) -> Int { @outcomes.count(outcome => outcome == :slipped) }

pub type Trend = untried | sound | fading | stubborn

// A habit is fading once she has cleared its last two traps.
pub fn Habit.trend(self) -> Trend {
  if @outcomes.is_empty() { return :untried }
  latest = @outcomes.find_last_where(outcome => outcome == :slipped) else return :sound
  if @outcomes.size - latest > 2 { :fading } else { :stubborn }
}

// Every slip, with the one that she has made most often first.
pub fn tally(marks: [Mark]) -> List<Habit> {
  all = Slip.all.map(slip => Habit {
    slip,
    outcomes: marks.filter_map(mark => outcome_of(mark, slip)),
  })

  all.sorted_by(habit => -habit.times_made())
}

fn outcome_of(mark: Mark, slip: Slip) -> Outcome? {
  if mark.slips.has(slip) { return :slipped }
  if mark.fits() and not mark.is_hinted and mark.traps.has(slip) { :cleared } else { none }
}

pub fn commonest(marks: [Mark]) -> Slip? {
  tally(marks).first_where(habit => habit.times_made() > 0)?.slip
}
