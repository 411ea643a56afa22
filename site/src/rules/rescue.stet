// Turns a running order into one that no longer fits, with spare songs to rescue it.
import random { Rng }
import ./diagnosis { diagnose }
import ./problem { Problem, airtime }
import ./slips { Slip }
import ./station { song, tracks }

// A link that's worth opening the mic for.
const worthwhile_link = 10

// A trail takes 19 to 30 seconds, so dropping it makes up for only some of these.
const least_excess = 8
const most_excess = 45

// The order is too long, but had room for a link before its last overrun. Swapping alone, one spare
// makes room again, and another doesn't do enough.
pub spec fn is_fair(problem: Problem) -> Bool {
  room = problem.gap + problem.last_song().length
  problem.gap < 0
    and problem.before.last() is some(overrun)
    and problem.gap + overrun.length >= 10
    and problem.crate.size == 3
    and problem.crate.any(spare => room - spare.length >= 10)
    and problem.crate.any(spare => room - spare.length < 0)
}

// `draft` ends its interview with an overrun, and that's the one that swallows her link.
pub fn overfill(edit rng: Rng, draft: Problem) -> Problem {
  claim result.question == :rescue and (result.before, result.after) == (draft.before, draft.after)
  claim is_fair(result)

  overrun = draft.before[draft.before.size - 1].length
  excess = rng.between(least_excess, min(most_excess, overrun - worthwhile_link))

  // Each spare is this much shorter than the last song. The third may or may not be enough.
  too_little = rng.between(3, excess - 3)
  plenty = excess + worthwhile_link + rng.between(0, 40)
  savings = [too_little, plenty, rng.between(too_little + 3, plenty - 3)]

  playing = draft.after.map(item => item.title)
  names = rng.sample(tracks.filter(track => not playing.has(track.0)), savings.size)
  var crate =
    List.filled_by(savings.size, i => song(names[i], draft.last_song().length - savings[i]))
  rng.shuffle(edit crate)
  Problem { ..draft, question: :rescue, gap: -excess, crate }
}

// Whether, with nothing changed, a backward gap is named rightly, and so is a stale plan, whichever
// overruns it misses.
pub fn is_telling(problem: Problem) -> Bool {
  overruns = problem.before[1..]
  blames(problem, -problem.gap, :backward)
    and overruns.all(missed => blames(problem, problem.gap + missed.length, :overrun))
    and blames(problem, problem.gap + airtime(overruns), :overrun)
}

// Whether this link is blamed on just that slip, even if she leaves a breath.
fn blames(problem: Problem, link: Int, slip: Slip) -> Bool {
  [link, link - 1, link - 2].all(
    given => diagnose(problem, given - problem.gap)?.slips == some([slip])
  )
}
