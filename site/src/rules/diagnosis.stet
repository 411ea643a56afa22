// Works out which slip would produce an answer, by doing the sums with each slip in turn.
import ./problem { Problem, breath, judge }
import ./working { Slip, Step, Theory }

// Only a slip between the columns is made in one step, and only a stale plan misses overruns.
spec fn makes_sense(theory: Theory) -> Bool {
  (theory.only_in is none or theory.slips.has(:hundred) or theory.slips.has(:carry))
    and (not theory.misses_every_overrun or theory.slips.has(:overrun))
}

// The ways to make these slips together, likeliest first.
pub fn theories(slips: [Slip]) -> List<Theory> {
  claim every theory in result { theory.slips == slips and makes_sense(theory) }
  claim every theory: Theory {
    if theory.slips == slips and makes_sense(theory) { result.has(theory) }
  }

  places: List<Step?> = if slips.has(:hundred) or slips.has(:carry) {
    [:count_back, :gap, :still_to_play, :slot_start, none]
  } else {
    [none]
  }

  ways = places.map(only_in => Theory { slips, only_in })
  if not slips.has(:overrun) { return ways }
  ways + ways.map(way => Theory { ..way, misses_every_overrun: true })
}

table can_go_together(first: Slip, second: Slip) -> Bool {
  :hundred    | :carry        => false
  :fade_added | :fade_ignored => false
  _           | _             => true
}

// How late the show would end after this slip, or none if the problem gives no chance to make it.
pub fn cost(problem: Problem, slip: Slip) -> Int? {
  costs = theories([slip]).map(theory => working.lateness(problem, theory))
  costs.first_where(lateness => judge(lateness) is not :fits(_))
}

// The slips that would spoil an answer to this problem.
pub fn traps(problem: Problem) -> List<Slip> {
  Slip.all.filter(slip => cost(problem, slip) is not none)
}

// Whether this working comes to a miss, and her answer is that miss or up to `leeway` short of it.
spec fn explains(theory: Theory, problem: Problem, lateness: Int, leeway: Int) -> Bool {
  reached = working.lateness(problem, theory)
  makes_sense(theory) and not -2 <= reached <= 0 and 0 <= reached - lateness <= leeway
}

// Two different slips in the order of the list, of which neither rules out the other.
spec fn is_pair(slips: [Slip]) -> Bool {
  match slips {
    [:hundred, :carry] | [:fade_added, :fade_ignored] => false
    [first, second] => Int(first) < Int(second)
    else => false
  }
}

// Explains why a show ended `lateness` seconds after the hour. One slip is preferred to two.
// Someone who made one slip may also have left a breath before the news, but two have to match
// exactly, as there are enough pairs to explain almost anything loosely.
pub fn diagnose(problem: Problem, lateness: Int) -> Theory? {
  spec is_miss = not -2 <= lateness <= 0

  claim if judge(lateness) is :fits(_) { result is none }
  claim if result is some(theory) { 0 <= working.lateness(problem, theory) - lateness <= 2 }
  claim if result is some(theory) and theory.slips.size != 1 {
    is_pair(theory.slips) and explains(theory, problem, lateness, 0)
  }

  // If one slip explains a miss, then one is named: that one, or an earlier one that does too.
  claim every made: Theory {
    if is_miss and made.slips is [slip] and explains(made, problem, lateness, 2) {
      result is some(theory) and theory.slips is [named] and Int(named) <= Int(slip)
    }
  }

  // A miss that two slips would give never goes unexplained.
  claim every made: Theory {
    if is_pair(made.slips) and explains(made, problem, lateness, 0) { result is not none }
  }

  if judge(lateness) is :fits(_) { return none }

  for slip in Slip.all {
    if find_way(problem, [slip], lateness, breath) is some(theory) { return theory }
  }

  // These aren't limited to the problem's traps, since one slip can set the trap for another.
  for first in Slip.all {
    for second in Slip.all {
      if Int(first) >= Int(second) or not can_go_together(first, second) { continue }
      if find_way(problem, [first, second], lateness, 0) is some(theory) { return theory }
    }
  }

  none
}

fn find_way(problem: Problem, slips: [Slip], lateness: Int, leeway: Int) -> Theory? {
  claim if result is some(theory) {
    theory.slips == slips and explains(theory, problem, lateness, leeway)
  } else {
    every made: Theory {
      made.slips != slips or not explains(made, problem, lateness, leeway)
    }
  }

  theories(slips).first_where(theory => {
    reached = working.lateness(problem, theory)
    judge(reached) is not :fits(_) and reached - leeway <= lateness <= reached
  })
}
