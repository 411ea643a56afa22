// Works out which slip would produce an answer, by doing the sums with each slip in turn.
import ./problem { Problem, breath, judge }
import ./working { Slip, Step, Theory }

// The ways to make a slip, likeliest first.
pub fn theories(slip: Slip) -> List<Theory> {
  plain = Theory { slips: [slip] }
  places: List<Step?> = [:count_back, :gap, :still_to_play, :slot_start, none]
  match slip {
    :hundred | :carry => places.map(only_in => Theory { ..plain, only_in })
    :overrun => [plain, Theory { ..plain, misses_every_overrun: true }]
    else => [plain]
  }
}

table can_go_together(first: Slip, second: Slip) -> Bool {
  :hundred    | :carry        => false
  :fade_added | :fade_ignored => false
  _           | _             => true
}

// How late the show would end after this slip, or none if the problem gives no chance to make it.
pub fn cost(problem: Problem, slip: Slip) -> Int? {
  costs = theories(slip).map(theory => working.lateness(problem, theory))
  costs.first_where(lateness => judge(lateness) is not :fits(_))
}

// The slips that would spoil an answer to this problem.
pub fn traps(problem: Problem) -> List<Slip> {
  Slip.all.filter(slip => cost(problem, slip) is not none)
}

// Explains why a show ended `lateness` seconds after the hour. One slip is preferred to two.
// Someone who made one slip may also have left a breath before the news, but two have to match
// exactly, as there are enough pairs to explain almost anything loosely.
pub fn diagnose(problem: Problem, lateness: Int) -> Theory? {
  claim if judge(lateness) is :fits(_) { result is none }
  claim if result is some(theory) { 0 <= working.lateness(problem, theory) - lateness <= 2 }

  if judge(lateness) is :fits(_) { return none }

  slips = traps(problem)
  for theory in slips.flat_map(theories) {
    if 0 <= working.lateness(problem, theory) - lateness <= breath { return theory }
  }

  pairs(slips).first_where(theory => working.lateness(problem, theory) == lateness)
}

// The slips between the columns come first among the Slips, so `first` decides the steps to try.
fn pairs(slips: [Slip]) -> List<Theory> {
  var found = List<Theory>()
  for position, first in slips {
    for second in slips[position + 1..] {
      if not can_go_together(first, second) { continue }
      for theory in theories(first) { found.push(Theory { ..theory, slips: [first, second] }) }
    }
  }

  found
}
