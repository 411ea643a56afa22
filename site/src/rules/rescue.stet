// Turns a running order into one that no longer fits, with spare songs to rescue it.
import random { Rng }
import ./diagnosis { diagnose }
import ./problem { Problem, airtime }
import ./station { song, tracks }
import ./working { Slip }

// A link that's worth opening the mic for.
const worthwhile_link = 10

// A trail takes 19 to 30 seconds, so dropping it makes up for only some of these.
const least_excess = 8
const most_excess = 45

// `draft` ends its interview with an overrun, and that's the one that swallows her link.
pub fn overfill(edit rng: Rng, draft: Problem) -> Problem {
  claim result.question == :rescue and (result.before, result.after) == (draft.before, draft.after)

  overrun = draft.before[draft.before.size - 1].length
  excess = rng.between(least_excess, min(most_excess, overrun - worthwhile_link))

  // Each spare is this much shorter than the last song. The third may or may not be enough.
  too_little = rng.between(3, excess - 3)
  plenty = excess + worthwhile_link + rng.between(0, 40)
  savings = [too_little, plenty, rng.between(too_little + 3, plenty - 3)]

  playing = draft.after.map(item => item.title)
  names = rng.sample(tracks.filter(track => not playing.has(track.0)), savings.size)
  var crate =
    List.filled_by(savings.size, i => song(names[i], draft.last_song().length - savings[i]))
  rng.shuffle(edit crate)
  Problem { ..draft, question: :rescue, gap: -excess, crate }
}

// Whether, with nothing changed, a stale plan is named rightly, whichever overruns it misses.
pub fn is_telling(problem: Problem) -> Bool {
  overruns = problem.before[1..]
  overruns.all(missed => blames(problem, problem.gap + missed.length, :overrun))
    and blames(problem, problem.gap + airtime(overruns), :overrun)
}

// Whether this link is blamed on just that slip, even if she leaves a breath.
fn blames(problem: Problem, link: Int, slip: Slip) -> Bool {
  [link, link - 1, link - 2].all(
    given => diagnose(problem, given - problem.gap)?.slips == some([slip])
  )
}
