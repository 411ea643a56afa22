// Plays a running order forward, item by item, to find where the chart's bars go. The marking
// works backward from the news and never looks at a bar, and the claims here say that they agree.
import ./problem { Answer, Item, Problem, Verdict, airtime, judge }
import ./timing { hour }

pub data Bar { item: Item, from: Int, to: Int }

// Each bar is as long as its item, and overlaps the one before by just its crossfade.
spec fn is_to_scale(bars: [Bar]) -> Bool {
  bars.all(bar => bar.to - bar.from == bar.item.length)
    and every i in 1..bars.size { bars[i].from == bars[i - 1].to - bars[i].item.crossfade }
}

fn lay_out(opens_at: Int, items: [Item]) -> List<Bar> {
  claim result.size == items.size and is_to_scale(result)
  claim every i in 0..items.size {
    result[i].item == items[i] and result[i].to == opens_at + airtime(items[..i + 1])
  }

  claim every bar in result { bar.to <= opens_at + airtime(items) }

  var bars = List<Bar>(), clock = opens_at
  for item in items {
    from = clock - item.crossfade
    clock = from + item.length
    bars.push(Bar { item, from, to: clock })
  }

  bars
}

// The bars of the show as it goes out with `filler` in the open slot.
pub fn play(problem: Problem, filler: Item) -> List<Bar> {
  claim result.map(bar => bar.item) == problem.before + [filler] + problem.after
  claim is_to_scale(result)
  claim result[problem.before.size].from == problem.slot_starts_at() - filler.crossfade

  // The last sound on the chart ends on the very second that the marking says.
  claim result[result.size - 1].to == hour + problem.lateness(filler)
  claim every bar in result { bar.to <= hour + problem.lateness(filler) }

  lay_out(problem.opens_at(), problem.before + [filler] + problem.after)
}

// The stretch between the end of the show and the hour, which the chart's annotation points to.
pub fn annotated(verdict: Verdict) -> (Int, Int) {
  match verdict {
    :fits(seconds) | :dead_air(seconds) => (hour - seconds, hour)
    :chopped(seconds) => (hour, hour + seconds)
  }
}

pub proof fn chart_agrees_with_marking(problem: Problem, filler: Item) {
  spec bars = play(problem, filler)
  spec ends_at = bars[bars.size - 1].to
  spec verdict = judge(problem.lateness(filler))

  claim (verdict is :fits(_)) == (3598 <= ends_at <= 3600)
  claim (verdict is :chopped(_)) == (ends_at > 3600)
  claim annotated(verdict) == (min(ends_at, 3600), max(ends_at, 3600))
}

// The chart shows the very answer that she gave: the track starts when she said, her link is as
// long as she said, or the song that she chose plays in full. After it comes the order that she
// chose.
pub proof fn chart_shows_her_answer(problem: Problem, answer: Answer, filler: Item) {
  require problem.fill(answer) == filler

  spec bars = play(problem.changed(answer.changes()), filler)
  spec slot = bars[problem.before.size]

  claim slot.from == problem.slot_starts_at()
  claim problem.accepts(answer) == (3598 <= bars[bars.size - 1].to <= 3600)
  claim match answer {
    :time(at) if problem.question == :start => bars[problem.before.size + 1].from == at
    :time(length) | :rescue(_, length) => slot.to - slot.from == length
    :song(position) => problem.crate.get(position) is some(song)
      and slot.item.title == song.title
      and slot.to - slot.from == song.length
    :silence => slot.to == slot.from
  }
}
