// Does a problem's sums as a person would, in columns of minutes and seconds, either correctly or
// with slips.
import json { Json }
import ./problem { Item, Kind, Problem, airtime }
import ./timing { hour }

pub table Slip | label: Str {
  hundred      | "The 100-second minute"
  carry        | "The uncarried minute"
  ident        | "The forgotten ident"
  trail        | "The forgotten trail"
  fade_added   | "The added crossfade"
  fade_ignored | "The ignored crossfade"
  overrun      | "The stale plan"
  backward     | "The backward gap"
}

pub Slip is Json

pub type Step = still_to_play | count_back | slot_start | gap

// Every choice of lines from her working, with the likeliest places for a slip first.
pub table Lines     | still_to_play: Bool | count_back: Bool | slot_start: Bool | gap: Bool {
  second            | false               | true             | false            | false
  fourth            | false               | false            | false            | true
  first             | true                | false            | false            | false
  third             | false               | false            | true             | false
  every_line        | true                | true             | true             | true
  second_and_fourth | false               | true             | false            | true
  first_and_third   | true                | false            | true             | false
  first_and_second  | true                | true             | false            | false
  first_and_fourth  | true                | false            | false            | true
  second_and_third  | false               | true             | true             | false
  third_and_fourth  | false               | false            | true             | true
  all_but_first     | false               | true             | true             | true
  all_but_second    | true                | false            | true             | true
  all_but_third     | true                | true             | false            | true
  all_but_fourth    | true                | true             | true             | false
}

fn Lines.has(self, step: Step) -> Bool {
  match step {
    :still_to_play => @still_to_play
    :count_back => @count_back
    :slot_start => @slot_start
    :gap => @gap
  }
}

pub proof fn any_lines_can_be_blamed(slipped_in: [Step]) {
  claim slipped_in.is_empty() or any lines: Lines {
    every step: Step { lines.has(step) == slipped_in.has(step) }
  }
}

// A dealt problem has at most two crossfades: one into a song, and one into the trail or the ident.
pub type Crossfades = both | into_song | into_station_item

fn Crossfades.has(self, into: Kind) -> Bool {
  match self {
    :both => true
    :into_song => into == :song
    :into_station_item => into != :song
  }
}

pub type Overruns = latest | both | earlier

// A guess at how someone worked: which slips she made, and at which of her chances. A slip between
// the columns is made on `lines`, one with a crossfade at `crossfades`, and a stale plan misses
// `overruns`.
pub data Theory {
  slips: List<Slip> = [],
  lines: Lines = :every_line,
  crossfades: Crossfades = :both,
  overruns: Overruns = :latest,
}

// What's written in the two columns. After a slip there may be up to 99 seconds. A figure that's
// below zero has its minus sign in both.
pub data Figure { minutes: Int, seconds: Int }

fn figure(seconds: Int) -> Figure { Figure { minutes: seconds / 60, seconds: seconds % 60 } }

pub fn Figure.in_seconds(self) -> Int { @minutes * 60 + @seconds }

pub fn Figure.written(self) -> Text {
  if @in_seconds() < 0 { return "−{@minutes.abs()}:{@seconds.abs().zero_pad(2)}" }
  "{@minutes}:{@seconds.zero_pad(2)}"
}

pub data Term { figure: Figure, is_subtracted: Bool }

fn plus(figure: Figure) -> Term { Term { figure, is_subtracted: false } }

fn minus(figure: Figure) -> Term { Term { figure, is_subtracted: true } }

fn Term.sign(self) -> Int {
  if @is_subtracted { -1 } else { 1 }
}

pub data Sum { step: Step, terms: List<Term>, result: Figure }

// The sum without its result, such as "3:35 + 0:12 − 0:04".
pub fn Sum.written(self) -> Text {
  var text = ""
  for position, term in @terms {
    if position > 0 {
      text.add(if term.is_subtracted { " − " } else { " + " })
    }

    text.add(term.figure.written())
  }

  if text.is_empty() { "0:00" } else { text }
}

spec fn exact(figure: Figure) -> Int { figure.minutes * 60 + figure.seconds }

spec fn digits(figure: Figure) -> Int { figure.minutes * 100 + figure.seconds }

// The seconds come to less than a minute, and have the same sign as the minutes.
spec fn is_tidy(figure: Figure, minute: Int) -> Bool {
  (figure.minutes >= 0 and 0 <= figure.seconds < minute)
    or (figure.minutes <= 0 and -minute < figure.seconds <= 0)
}

spec fn total(terms: [Term]) -> Int {
  terms.sum(term => if term.is_subtracted { -exact(term.figure) } else { exact(term.figure) })
}

spec fn true_result(problem: Problem, step: Step) -> Int {
  match step {
    :still_to_play => airtime(problem.after)
    :count_back => 3600 - airtime(problem.after)
    :slot_start => problem.slot_starts_at()
    :gap => problem.gap
  }
}

// Each time that it's made, a 100-second minute puts her 40 seconds out, and an uncarried one 60.
spec fn could_be_out_by(theory: Theory, seconds: Int) -> Bool {
  (if theory.slips == [:hundred] { seconds.floor_mod(40) == 0 })
    and (if theory.slips == [:carry] { seconds.floor_mod(60) == 0 })
}

// The sums in order. The last one gives the time to start, or the length of the gap.
pub fn work(problem: Problem, theory: Theory) -> List<Sum> {
  // With no slip, every line adds up, and gives the figure that its label names.
  claim if theory.slips.is_empty() {
    every sum in result {
      is_tidy(sum.result, 60)
        and exact(sum.result) == total(sum.terms)
        and exact(sum.result) == true_result(problem, sum.step)
    }
  }

  claim result.last() is some(last)
    and could_be_out_by(theory, exact(last.result) - true_result(problem, last.step))

  claim result.size == if problem.question == :start { 2 } else { 4 }
  claim result[result.size - 1].step == if problem.question == :start { :count_back } else { :gap }

  to_play = add_up(:still_to_play, terms_for(problem.after, theory), theory)
  count_back = add_up(:count_back, [plus(figure(hour)), minus(to_play.result)], theory)
  if problem.question == :start { return [to_play, count_back] }

  on_air = [plus(figure(problem.opens_at()))] + terms_for(problem.before, theory)
  slot_start = add_up(:slot_start, on_air, theory)
  is_backward = theory.slips.has(:backward)
    and problem.gap < 0
    and count_back.result.in_seconds() < slot_start.result.in_seconds()
  if is_backward {
    excess = add_up(:gap, [plus(slot_start.result), minus(count_back.result)], theory)
    return [to_play, count_back, slot_start, excess]
  }

  gap = add_up(:gap, [plus(count_back.result), minus(slot_start.result)], theory)
  prove could_be_out_by(theory, exact(count_back.result) - true_result(problem, :count_back))
  prove could_be_out_by(theory, exact(slot_start.result) - true_result(problem, :slot_start))
  prove total(gap.terms) == exact(count_back.result) - exact(slot_start.result)
  [to_play, count_back, slot_start, gap]
}

// "How it works out" ends with a sum and its result, and the hint ends with that sum for her to do.
// Either leads her to an answer that's accepted, even if she types the result as it's written.
// If the order is too long for any link, the result is below zero by just that much.
pub proof fn correct_working_is_accepted(problem: Problem) {
  spec sums = work(problem, Theory {})
  spec last = sums[sums.size - 1]
  spec reached = last.result.in_seconds()

  claim total(last.terms) == reached
  claim if reached >= 0 { last.result.written() == timing.written(reached) }
  claim if problem.question == :pick {
    every position, song in problem.crate {
      problem.accepts(:song(position)) == (reached - 2 <= song.length <= reached)
    }
  } else if problem.gap < 0 {
    reached == problem.gap
  } else {
    problem.accepts(:time(reached))
  }
}

// A rescue's hint names some changes, and its last sum gives a link that's accepted with them.
pub proof fn hinted_rescue_is_accepted(problem: Problem) {
  require problem.question == :rescue

  spec changes = problem.suggested_rescue().0
  spec sums = work(problem.changed(changes), Theory {})

  claim problem.accepts(:rescue(changes, sums[sums.size - 1].result.in_seconds()))
}

// How many seconds after the hour the show would end for someone who worked this way.
pub fn lateness(problem: Problem, theory: Theory) -> Int {
  sums = work(problem, theory)
  reached = sums[sums.size - 1].result.in_seconds()
  believed_gap = if problem.question == :start {
    reached - problem.slot_starts_at()
  } else {
    reached
  }

  believed_gap - problem.gap
}

// A question about songs has the sums of the question about talk that it was made from.
pub proof fn songs_change_no_sum(talk: Problem, pick: Problem) {
  require talk.question == :talk and pick.question == :pick
  require (talk.before, talk.gap, talk.after) == (pick.before, pick.gap, pick.after)

  claim every theory: Theory { lateness(pick, theory) == lateness(talk, theory) }
}

spec fn airtime_of(items: [Item], kind: Kind) -> Int {
  items.sum(item => if item.kind == kind { item.length - item.crossfade } else { 0 })
}

pub spec fn overlap(items: [Item], crossfades: Crossfades) -> Int {
  items.sum(item => if crossfades.has(item.kind) { item.crossfade } else { 0 })
}

spec fn latest_overrun(items: [Item]) -> Int {
  if items.last() is some(item) and item.kind == :overrun {
    item.length - item.crossfade
  } else {
    0
  }
}

// How much of these items' airtime goes uncounted after one slip in reading the running order.
spec fn uncounted(items: [Item], slip: Slip, theory: Theory) -> Int {
  match slip {
    :ident => airtime_of(items, :ident)
    :trail => airtime_of(items, :trail)
    :fade_added => -2 * overlap(items, theory.crossfades)
    :fade_ignored => -overlap(items, theory.crossfades)
    :overrun => match theory.overruns {
      :latest => latest_overrun(items)
      :both => airtime_of(items, :overrun)
      :earlier => airtime_of(items, :overrun) - latest_overrun(items)
    }
    :hundred | :carry | :backward => 0
  }
}

// A slip in reading the running order makes the show late by just what went uncounted.
pub proof fn misreading_costs_what_it_says(problem: Problem, theory: Theory, slip: Slip) {
  require theory.slips == [slip] and slip is not (:hundred | :carry | :backward)

  spec before = uncounted(problem.before, slip, theory)
  spec after = uncounted(problem.after, slip, theory)

  claim lateness(problem, theory) == if problem.question == :start { after } else { before + after }
}

spec fn station_airtime(items: [Item]) -> Int {
  items.sum(item => if item.kind is :ident | :trail { item.length - item.crossfade } else { 0 })
}

// Counting only the music makes the show late by just the airtime of the ident and the trail.
pub proof fn counting_only_the_music_costs_the_rest(problem: Problem) {
  spec late = lateness(problem, Theory { slips: [:ident, :trail] })
  spec before = if problem.question == :start { 0 } else { station_airtime(problem.before) }

  claim late == before + station_airtime(problem.after) and late >= 0
}

// A backward gap has her talk for just the excess, and can't be made unless there is one.
pub proof fn backward_gap_gives_the_excess(problem: Problem, theory: Theory) {
  require theory.slips == [:backward]

  claim problem.gap + lateness(problem, theory) == max(problem.gap, -problem.gap)
}

// A slip between the columns that costs anything costs at least 40 seconds, one way or the other.
pub proof fn column_slips_are_large(problem: Problem, theory: Theory) {
  require theory.slips is [:hundred] | [:carry]

  claim lateness(problem, theory) == 0 or not -40 < lateness(problem, theory) < 40
}

fn terms_for(items: [Item], theory: Theory) -> List<Term> {
  claim if theory.slips.is_empty() { total(result) == airtime(items) }
  claim if theory.slips is [slip] {
    total(result) == airtime(items) - uncounted(items, slip, theory)
  }

  claim if theory.slips == [:ident, :trail] {
    total(result) == airtime(items) - station_airtime(items)
  }

  var terms = List<Term>()
  for position, item in items {
    invariant if theory.slips == [:ident, :trail] {
      total(terms) == airtime(items[..position]) - station_airtime(items[..position])
    }

    invariant if theory.slips is [slip] {
      lost = match theory.overruns {
        _ if slip != :overrun or position == items.size =>
          uncounted(items[..position], slip, theory)
        :latest => 0
        :both | :earlier => airtime_of(items[..position], :overrun)
      }

      total(terms) == airtime(items[..position]) - lost
    }

    is_left_out = match item.kind {
      :ident => theory.slips.has(:ident)
      :trail => theory.slips.has(:trail)
      :overrun => theory.slips.has(:overrun) and match theory.overruns {
        :latest => position == items.size - 1
        :both => true
        :earlier => position < items.size - 1
      }
      else => false
    }

    if is_left_out { continue }

    terms.push(plus(figure(item.length)))
    slips_here = theory.crossfades.has(item.kind)
    if item.crossfade > 0 and not (slips_here and theory.slips.has(:fade_ignored)) {
      is_added = slips_here and theory.slips.has(:fade_added)
      terms.push(Term { figure: figure(item.crossfade), is_subtracted: not is_added })
    }
  }

  terms
}

fn add_up(step: Step, take terms: List<Term>, theory: Theory) -> Sum {
  spec is_here = theory.lines.has(step)
  spec written = result.result

  claim could_be_out_by(theory, exact(written) - total(result.terms))
  claim match (is_here and theory.slips.has(:hundred), is_here and theory.slips.has(:carry)) {
    (false, false) => exact(written) == total(result.terms)

    // A 100-second minute gives what a calculator would, with 3:35 keyed in as 335.
    (true, false) => is_tidy(written, 100)
      and digits(written) == result.terms.sum(term => if term.is_subtracted {
        -digits(term.figure)
      } else {
        digits(term.figure)
      })

    // An uncarried minute leaves the seconds right, and the minutes as their own column has them.
    (false, true) => written.seconds == total(result.terms).floor_mod(60)
      and written.minutes == result.terms.sum(term => if term.is_subtracted {
        -term.figure.minutes
      } else {
        term.figure.minutes
      })

    // These two are never blamed together.
    (true, true) => true
  }

  slips_here = theory.lines.has(step)
  minute = if slips_here and theory.slips.has(:hundred) { 100 } else { 60 }

  minutes = terms.sum(term => term.sign() * term.figure.minutes)
  seconds = terms.sum(term => term.sign() * term.figure.seconds)
  prove total(terms) == minutes * 60 + seconds
  if slips_here and theory.slips.has(:carry) {
    return Sum { step, terms, result: Figure { minutes, seconds: seconds.floor_mod(minute) } }
  }

  whole = minutes * minute + seconds
  Sum { step, terms, result: Figure { minutes: whole / minute, seconds: whole % minute } }
}
