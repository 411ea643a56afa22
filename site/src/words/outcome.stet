// The words that report how a show ended.
import ../rules/playout { Bar }
import ../rules/problem { Changes, Item, Problem, Verdict, judge }
import ../rules/timing { hour, spoken, written }
import ./question { instructions, song_name }

pub fn headline(verdict: Verdict) -> Text {
  match verdict {
    :fits(0) => "Show finishes dead on the hour"
    :fits(seconds) => "Show finishes with {spoken(seconds)} to spare"
    :dead_air(seconds) => "Station falls silent for {spoken(seconds)}"
    :chopped(1) => "News cuts off the last second"
    :chopped(60) => "News cuts off the last minute"
    :chopped(seconds) => "News cuts off the last {spoken(seconds)}"
  }
}

pub fn annotation(verdict: Verdict) -> Text {
  match verdict {
    :fits(seconds) => "Out at {written(hour - seconds)}"
    :dead_air(seconds) => "{written(seconds)} of dead air"
    :chopped(seconds) => "{written(seconds)} chopped"
  }
}

pub fn detail(verdict: Verdict, bars: [Bar]) -> Text {
  match verdict {
    :fits(_) => "A clean handover to the news."
    :dead_air(seconds) => "Nothing plays from {written(hour - seconds)} until the news."
    :chopped(_) => casualties(bars.filter(bar => bar.to > hour))
  }
}

fn casualties(lost: [Bar]) -> Text {
  first = lost[0]
  others = if lost.size > 1 { ", and all that follows" } else { "" }
  if first.from >= hour { return "Listeners miss {name(first.item)}{others}." }
  "Listeners miss the last {written(first.to - hour)} of {name(first.item)}{others}."
}

fn name(item: Item) -> Text {
  if item.kind == :talk { "your link" } else { "the {item.kind.name}" }
}

// What she answered, and every answer that would have been accepted.
pub fn summary(problem: Problem, changes: Changes, filler: Item, is_timed_out: Bool) -> Text {
  given = match problem.question {
    :rescue if is_timed_out => "Your guest finished before you answered, so nothing was changed."
    _ if is_timed_out => "Your guest finished before you answered."
    :start => "You started at {written(problem.slot_starts_at() + filler.length)}."
    :talk => "You talked for {written(filler.length)}."
    :pick => "Your song ran {written(filler.length)}."
    :rescue => "You {what_changed(problem, changes)}, and talked for {written(filler.length)}."
  }

  played = problem.changed(changes)
  if played.gap < 0 {
    return "{given} Even with no link, the order was {written(-played.gap)} too long. {way_out(problem)}"
  }

  if played.gap == 0 { "{given} Only 0:00 fits." } else { "{given} {what_fits(played)}" }
}

fn what_changed(problem: Problem, changes: Changes) -> Text {
  match (changes.drops_trail, problem.spare(changes)) {
    (false, none) => "changed nothing"
    (true, none) => "dropped the trail"
    (false, some(spare)) => "swapped to {song_name(spare)}"
    (true, some(spare)) => "dropped the trail, swapped to {song_name(spare)}"
  }
}

fn way_out(problem: Problem) -> Text {
  (changes, link) = problem.suggested_rescue()
  "One rescue that works: {instructions(problem, changes)}, then talk for {written(link)}."
}

fn what_fits(problem: Problem) -> Text {
  // The two times that it names are the ends of just what's accepted.
  claim problem.question == :pick or any from: Int {
    any to: Int {
      result == "Anything from {written(from)} to {written(to)} fits."
        and every time: Int { problem.accepts(:time(time)) == (from <= time <= to) }
    }
  }

  if problem.question == :pick {
    names = problem.fitting_songs().map(song_name)
    return "The gap was {written(problem.gap)}, which {names.join(" or ")} fits."
  }

  (first, last) = problem.fitting_times()
  "Anything from {written(first)} to {written(last)} fits."
}

// Why the lesson is about a different miss from the one on the chart.
pub fn late_change(old_plan: Problem, new_plan: Problem, filler: Item) -> Text {
  taken = written(old_plan.gap - new_plan.gap)
  miss = annotation(judge(old_plan.lateness(filler)))
  "The plan changed as you answered: your guest took another {taken}, and the chart counts it. Nobody replans that fast, so your answer was checked for slips on the old plan, where you'd have had {miss}."
}
