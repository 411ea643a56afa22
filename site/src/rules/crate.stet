// Stocks the crate of songs for a question about which one fits.
import random { Rng }
import ./diagnosis
import ./problem { Item, Problem, breath }
import ./slips { Slip, Theory }
import ./station { song, tracks }
import ./working

const crate_size = 6
const most_decoys = 3

// The gap that a calculator gives, since it makes the 100-second minute on every line.
fn calculator_gap(problem: Problem) -> Int {
  problem.gap + working.lateness(problem, Theory { slips: [:hundred], lines: :every_line })
}

// One of the songs fits the calculator's gap. That's spelled out again, so that this doesn't lean
// on the code that it checks.
pub spec fn suits_a_calculator(problem: Problem) -> Bool {
  gap = problem.gap + working.lateness(problem, Theory { slips: [:hundred], lines: :every_line })
  problem.crate.any(item => gap - 2 <= item.length <= gap)
}

// Turns each of a round's plans into a question about songs. They share one crate, so it has a
// song for the gap as planned, and one for what's left of it after each overrun.
pub fn stock(edit rng: Rng, plans: [Problem], focus: Slip?) -> List<Problem> {
  proved require every plan in plans { plan.question != :rescue }
  claim result.size == plans.size
  claim every i, plan in result {
    plan.question == :pick
      and (plan.before, plan.gap, plan.after) == (plans[i].before, plans[i].gap, plans[i].after)
  }

  claim if focus == :hundred and plans.last()?.question == :talk {
    suits_a_calculator(result[result.size - 1])
  }

  var lengths = List<Int>()
  for at, plan in plans {
    invariant lengths.size == at
    invariant every i in 0..at { plans[i].gap - breath <= lengths[i] <= plans[i].gap }

    lengths.push(plan.gap - rng.between(0, breath))
  }

  final = plans[plans.size - 1]
  lengths.append(decoys(edit rng, final, focus))
  lengths.append(padding(edit rng, final.gap, lengths))

  playing = (final.before + final.after).map(item => item.title)
  names = rng.sample(tracks.filter(track => not playing.has(track.0)), lengths.size)
  var crate = List.filled_by(lengths.size, i => song(names[i], lengths[i]))
  rng.shuffle(edit crate)
  stocked = plans.map(plan => ask_which_song(plan, crate))
  proof if focus == :hundred and final.question == :talk {
    // The calculator's song is a decoy, or else the last plan's own.
    gap = calculator_gap(final)
    prove lengths.any(length => gap - breath <= length <= gap)

    // The decoys were worked out before this became a question about songs.
    working.songs_change_no_sum(final, stocked[plans.size - 1])
  }

  stocked
}

// The lengths that would seem to fit after a slip. The stale plan has its song already.
fn decoys(edit rng: Rng, problem: Problem, focus: Slip?) -> List<Int> {
  claim if focus == :hundred and calculator_gap(problem) != problem.gap {
    result.any(length => 0 <= calculator_gap(problem) - length <= 2)
  }

  var slips = diagnosis.traps(problem).filter(slip => slip != :overrun)
  rng.shuffle(edit slips)
  slips.sort_by(slip => slip != focus)
  var gaps = slips.filter_map(slip => problem.gap + (try diagnosis.cost(problem, slip)))

  // If a calculator's slips cancel out, the song that fits is its song.
  if focus == :hundred {
    wanted = calculator_gap(problem)
    if wanted != problem.gap { gaps = [wanted] + gaps.filter(gap => gap != wanted) }
  }

  gaps.truncate(most_decoys)
  gaps.map(gap => gap - rng.between(0, breath))
}

// Most slips make the gap look longer, so the other songs lean short. One of them may fit too.
fn padding(edit rng: Rng, gap: Int, taken: [Int]) -> List<Int> {
  var lengths = List<Int>()
  while taken.size + lengths.size < crate_size {
    length = gap + (if rng.chance(0.15) { -rng.between(0, breath) } else { rng.between(-50, 20) })
    if not taken.has(length) and not lengths.has(length) { lengths.push(length) }
  }

  lengths
}

fn ask_which_song(problem: Problem, crate: List<Item>) -> Problem {
  proved require problem.gap > breath
  proved require crate.any(item => problem.gap - breath <= item.length <= problem.gap)
  claim never panics

  Problem { ..problem, question: :pick, crate }
}
