part of working

// What each line should come to, and what each slip costs. The claims on the working, the diagnosis
// and the crate rest on these.

spec fn true_result(problem: Problem, step: Step) -> Int {
  match step {
    :still_to_play => airtime(problem.after)
    :count_back => 3600 - airtime(problem.after)
    :slot_start => problem.slot_starts_at()
    :gap => problem.gap
  }
}

spec fn airtime_of(items: [Item], kind: Kind) -> Int {
  items.sum(item => if item.kind == kind { item.length - item.crossfade } else { 0 })
}

pub spec fn overlap(items: [Item], crossfades: Crossfades) -> Int {
  items.sum(item => if crossfades.has(item.kind) { item.crossfade } else { 0 })
}

spec fn latest_overrun(items: [Item]) -> Int {
  if items.last() is some(item) and item.kind == :overrun {
    item.length - item.crossfade
  } else {
    0
  }
}

// How much of these items' airtime goes uncounted after one slip in reading the running order.
spec fn uncounted(items: [Item], slip: Slip, theory: Theory) -> Int {
  match slip {
    :ident => airtime_of(items, :ident)
    :trail => airtime_of(items, :trail)
    :fade_added => -2 * overlap(items, theory.crossfades)
    :fade_ignored => -overlap(items, theory.crossfades)
    :overrun => match theory.overruns {
      :latest => latest_overrun(items)
      :both => airtime_of(items, :overrun)
      :earlier => airtime_of(items, :overrun) - latest_overrun(items)
    }
    :hundred | :carry | :backward => 0
  }
}

// A slip in reading the running order makes the show late by just what went uncounted.
pub proof fn misreading_costs_what_it_says(problem: Problem, theory: Theory, slip: Slip) {
  require theory.slips == [slip] and slip is not (:hundred | :carry | :backward)

  spec before = uncounted(problem.before, slip, theory)
  spec after = uncounted(problem.after, slip, theory)

  claim lateness(problem, theory) == if problem.question == :start { after } else { before + after }
}

spec fn station_airtime(items: [Item]) -> Int {
  items.sum(item => if item.kind is :ident | :trail { item.length - item.crossfade } else { 0 })
}

// Counting only the music makes the show late by just the airtime of the ident and the trail.
pub proof fn counting_only_the_music_costs_the_rest(problem: Problem) {
  spec late = lateness(problem, Theory { slips: [:ident, :trail] })
  spec before = if problem.question == :start { 0 } else { station_airtime(problem.before) }

  claim late == before + station_airtime(problem.after) and late >= 0
}

// A backward gap has her talk for just the excess, and can't be made unless there is one.
pub proof fn backward_gap_gives_the_excess(problem: Problem, theory: Theory) {
  require theory.slips == [:backward]

  claim problem.gap + lateness(problem, theory) == max(problem.gap, -problem.gap)
}

// A slip between the columns that costs anything costs at least 40 seconds, one way or the other.
pub proof fn column_slips_are_large(problem: Problem, theory: Theory) {
  require theory.slips is [:hundred] | [:carry]

  claim lateness(problem, theory) == 0 or not -40 < lateness(problem, theory) < 40
}

// A question about songs has the sums of the question about talk that it was made from.
pub proof fn songs_change_no_sum(talk: Problem, pick: Problem) {
  require talk.question == :talk and pick.question == :pick
  require (talk.before, talk.gap, talk.after) == (pick.before, pick.gap, pick.after)

  claim every theory: Theory { lateness(pick, theory) == lateness(talk, theory) }
}
