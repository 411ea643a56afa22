// Does a problem's sums line by line, as a person would, either correctly or with slips.
import ./columns { Sum, Term, add_up, could_be_out_by, exact, figure, is_tidy, minus, plus, total }
import ./problem { Item, Kind, Problem, airtime }
import ./slips { Crossfades, Slip, Step, Theory }
import ./timing { hour }

part proofs/working

// The sums in order. The last one gives the time to start, or the length of the gap.
pub fn work(problem: Problem, theory: Theory) -> List<Sum> {
  // With no slip, every line adds up, and gives the figure that its label names.
  claim if theory.slips.is_empty() {
    every sum in result {
      is_tidy(sum.result, 60)
        and exact(sum.result) == total(sum.terms)
        and exact(sum.result) == true_result(problem, sum.step)
    }
  }

  claim result.last() is some(last)
    and could_be_out_by(theory, exact(last.result) - true_result(problem, last.step))

  claim result.size == if problem.question == :start { 2 } else { 4 }
  claim result[result.size - 1].step == if problem.question == :start { :count_back } else { :gap }

  to_play = add_up(:still_to_play, terms_for(problem.after, theory), theory)
  count_back = add_up(:count_back, [plus(figure(hour)), minus(to_play.result)], theory)
  if problem.question == :start { return [to_play, count_back] }

  on_air = [plus(figure(problem.opens_at()))] + terms_for(problem.before, theory)
  slot_start = add_up(:slot_start, on_air, theory)
  is_backward = theory.slips.has(:backward)
    and problem.gap < 0
    and count_back.result.in_seconds() < slot_start.result.in_seconds()
  if is_backward {
    excess = add_up(:gap, [plus(slot_start.result), minus(count_back.result)], theory)
    return [to_play, count_back, slot_start, excess]
  }

  gap = add_up(:gap, [plus(count_back.result), minus(slot_start.result)], theory)
  prove could_be_out_by(theory, exact(count_back.result) - true_result(problem, :count_back))
  prove could_be_out_by(theory, exact(slot_start.result) - true_result(problem, :slot_start))
  prove total(gap.terms) == exact(count_back.result) - exact(slot_start.result)
  [to_play, count_back, slot_start, gap]
}

// The figures that she jots down for these items, after any slip in reading them.
fn terms_for(items: [Item], theory: Theory) -> List<Term> {
  claim if theory.slips.is_empty() { total(result) == airtime(items) }
  claim if theory.slips is [slip] {
    total(result) == airtime(items) - uncounted(items, slip, theory)
  }

  claim if theory.slips == [:ident, :trail] {
    total(result) == airtime(items) - station_airtime(items)
  }

  var terms = List<Term>()
  for position, item in items {
    invariant if theory.slips == [:ident, :trail] {
      total(terms) == airtime(items[..position]) - station_airtime(items[..position])
    }

    invariant if theory.slips is [slip] {
      lost = match theory.overruns {
        _ if slip != :overrun or position == items.size =>
          uncounted(items[..position], slip, theory)
        :latest => 0
        :both | :earlier => airtime_of(items[..position], :overrun)
      }

      total(terms) == airtime(items[..position]) - lost
    }

    is_left_out = match item.kind {
      :ident => theory.slips.has(:ident)
      :trail => theory.slips.has(:trail)
      :overrun => theory.slips.has(:overrun) and match theory.overruns {
        :latest => position == items.size - 1
        :both => true
        :earlier => position < items.size - 1
      }
      else => false
    }

    if is_left_out { continue }

    terms.push(plus(figure(item.length)))
    slips_here = theory.crossfades.has(item.kind)
    if item.crossfade > 0 and not (slips_here and theory.slips.has(:fade_ignored)) {
      is_added = slips_here and theory.slips.has(:fade_added)
      terms.push(Term { figure: figure(item.crossfade), is_subtracted: not is_added })
    }
  }

  terms
}

// How many seconds after the hour the show would end for someone who worked this way.
pub fn lateness(problem: Problem, theory: Theory) -> Int {
  sums = work(problem, theory)
  reached = sums[sums.size - 1].result.in_seconds()
  believed_gap = if problem.question == :start {
    reached - problem.slot_starts_at()
  } else {
    reached
  }

  believed_gap - problem.gap
}

// "How it works out" ends with a sum and its result, and the hint ends with that sum for her to do.
// Either leads her to an answer that's accepted, even if she types the result as it's written.
// If the order is too long for any link, the result is below zero by just that much.
pub proof fn correct_working_is_accepted(problem: Problem) {
  spec sums = work(problem, Theory {})
  spec last = sums[sums.size - 1]
  spec reached = last.result.in_seconds()

  claim total(last.terms) == reached
  claim if reached >= 0 { last.result.written() == timing.written(reached) }
  claim if problem.question == :pick {
    every position, song in problem.crate {
      problem.accepts(:song(position)) == (reached - 2 <= song.length <= reached)
    }
  } else if problem.gap < 0 {
    reached == problem.gap
  } else {
    problem.accepts(:time(reached))
  }
}

// A rescue's hint names some changes, and its last sum gives a link that's accepted with them.
pub proof fn hinted_rescue_is_accepted(problem: Problem) {
  require problem.question == :rescue

  spec changes = problem.suggested_rescue().0
  spec sums = work(problem.changed(changes), Theory {})

  claim problem.accepts(:rescue(changes, sums[sums.size - 1].result.in_seconds()))
}
