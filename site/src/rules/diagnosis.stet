// Works out which slip would produce an answer, by doing the sums with each slip in turn.
import ./problem { Length, Problem, breath, judge }
import ./slips { Crossfades, Lines, Overruns, Slip, Theory }
import ./working { overlap }

// A theory says where a slip was made only if it has that slip.
spec fn makes_sense(theory: Theory) -> Bool {
  slips = theory.slips
  (theory.lines == :every_line or slips.has(:hundred) or slips.has(:carry))
    and (theory.crossfades == :both or slips.has(:fade_added) or slips.has(:fade_ignored))
    and (theory.overruns == :latest or slips.has(:overrun))
}

// People tend to slip on one line or on all, to treat crossfades alike, and to miss the latest
// news.
pub fn is_usual(theory: Theory) -> Bool {
  theory.lines is :first | :second | :third | :fourth | :every_line
    and theory.crossfades == :both
    and theory.overruns != :earlier
}

// The ways to make these slips together.
pub fn theories(slips: [Slip]) -> List<Theory> {
  claim every theory in result { theory.slips == slips and makes_sense(theory) }
  claim every theory: Theory {
    if theory.slips == slips and makes_sense(theory) { result.has(theory) }
  }

  is_in_columns = slips.has(:hundred) or slips.has(:carry)
  is_at_crossfade = slips.has(:fade_added) or slips.has(:fade_ignored)
  combinations(
    slips,
    if is_in_columns { Lines.all } else { [:every_line] },
    if is_at_crossfade { Crossfades.all } else { [:both] },
    if slips.has(:overrun) { Overruns.all } else { [:latest] },
  )
}

fn combinations(
  slips: [Slip],
  places: [Lines],
  joins: [Crossfades],
  missed: [Overruns],
) -> List<Theory> {
  claim every way: Theory {
    result.has(way)
      == (way.slips == slips
        and places.has(way.lines)
        and joins.has(way.crossfades)
        and missed.has(way.overruns))
  }

  missed.flat_map(overruns => joins.flat_map(crossfades => places.map(lines => Theory {
    slips,
    lines,
    crossfades,
    overruns,
  })))
}

pub fn usual_theories(slip: Slip) -> List<Theory> { theories([slip]).filter(is_usual) }

table can_go_together(first: Slip, second: Slip) -> Bool {
  :hundred    | :carry        => false
  :fade_added | :fade_ignored => false
  _           | _             => true
}

// Each slip alone, and each two that can be made together, in the order of the list. The pairs
// aren't limited to a problem's traps, since one slip can set the trap for another.
const single_slips: List<List<Slip>> = Slip.all.map(slip => [slip])

const pairs_of_slips: List<List<Slip>> = Slip.all.flat_map(
  first => Slip.all[Int(first) + 1..]
    .filter(second => can_go_together(first, second))
    .map(second => [first, second])
)

// Someone who counts only the music forgets both of these.
const all_but_the_music: List<Slip> = [:ident, :trail]

// How late the show would end after this slip, or none if the problem gives no chance to make it.
pub fn cost(problem: Problem, slip: Slip) -> Int? {
  costs = usual_theories(slip).map(theory => working.lateness(problem, theory))
  costs.first_where(lateness => judge(lateness) is not :fits(_))
}

// The slips that would spoil an answer to this problem.
pub fn traps(problem: Problem) -> List<Slip> {
  Slip.all.filter(slip => cost(problem, slip) is not none)
}

// Whether this working comes to a miss, and her answer is that miss or up to `leeway` short of it.
// A link of 0:00 is never a backward gap.
spec fn explains(theory: Theory, problem: Problem, lateness: Int, leeway: Int) -> Bool {
  reached = working.lateness(problem, theory)
  makes_sense(theory)
    and not -2 <= reached <= 0
    and 0 <= reached - lateness <= leeway
    and (if theory.slips.has(:backward) { problem.gap + lateness > 0 })
}

// Two different slips in the order of the list, of which neither rules out the other.
spec fn is_pair(slips: [Slip]) -> Bool {
  match slips {
    [:hundred, :carry] | [:fade_added, :fade_ignored] => false
    [first, second] => Int(first) < Int(second)
    else => false
  }
}

// Her start or her link is just what forgetting both the ident and the trail gives, and isn't just
// what any one slip gives.
spec fn counted_only_the_music(problem: Problem, lateness: Int) -> Bool {
  problem.question is :start | :talk
    and explains(Theory { slips: [:ident, :trail] }, problem, lateness, 0)
    and every made: Theory {
      made.slips is not [_] or not explains(made, problem, lateness, 0)
    }
}

// Explains why a show ended `lateness` seconds after the hour. One slip is preferred to two, but
// counting only the music is preferred to one slip that merely comes close.
pub fn diagnose(problem: Problem, lateness: Int) -> Theory? {
  spec is_miss = not -2 <= lateness <= 0

  claim if judge(lateness) is :fits(_) { result is none }
  claim if result is some(theory) { explains(theory, problem, lateness, 2) }
  claim if result is some(theory) and theory.slips.size != 1 {
    is_pair(theory.slips) and explains(theory, problem, lateness, 0)
  }

  claim if counted_only_the_music(problem, lateness) {
    result is some(theory) and theory.slips == [:ident, :trail]
  }

  // Otherwise, if one slip explains a miss, then one is named: that one, or a likelier one that
  // does too.
  claim counted_only_the_music(problem, lateness) or every made: Theory {
    if is_miss and made.slips is [slip] and explains(made, problem, lateness, 2) {
      result is some(theory)
        and theory.slips is [named]
        and if is_usual(theory) == is_usual(made) {
          Int(named) <= Int(slip)
        } else {
          is_usual(theory)
        }
    }
  }

  // A miss that two slips would give never goes unexplained.
  claim every made: Theory {
    if is_pair(made.slips) and explains(made, problem, lateness, 0) { result is not none }
  }

  if judge(lateness) is :fits(_) { return none }
  if blames_only_the_music(problem, lateness) { return Theory { slips: all_but_the_music } }
  if find_likeliest(problem, single_slips, lateness) is some(theory) { return theory }
  find_likeliest(problem, pairs_of_slips, lateness)
}

fn blames_only_the_music(problem: Problem, lateness: Int) -> Bool {
  claim result == counted_only_the_music(problem, lateness)

  problem.question is :start | :talk
    and gives_exactly(problem, all_but_the_music, lateness)
    and not single_slips.any(slips => gives_exactly(problem, slips, lateness))
}

fn gives_exactly(problem: Problem, slips: [Slip], lateness: Int) -> Bool {
  find_way(problem, slips, lateness, leeway: 0, ways: :usual_or_rare) is not none
}

// Someone who made one slip may also have left a breath before the news. Two have to match exactly,
// as there are enough pairs to explain almost anything loosely.
fn leeway_for(slips: [Slip]) -> Int {
  if slips.size == 1 { breath } else { 0 }
}

// The likeliest way in which one of the suspects gives her answer. A usual way of slipping is
// preferred to a rare one, and then an earlier suspect to a later.
pub fn find_likeliest(problem: Problem, suspects: [List<Slip>], lateness: Int) -> Theory? {
  claim if result is some(theory) {
    suspects.has(theory.slips) and explains(theory, problem, lateness, leeway_for(theory.slips))
  }

  claim every position, slips in suspects {
    every made: Theory {
      if made.slips == slips and explains(made, problem, lateness, leeway_for(slips)) {
        result is some(theory)
          and if is_usual(theory) == is_usual(made) {
            suspects[..position + 1].has(theory.slips)
          } else {
            is_usual(theory)
          }
      }
    }
  }

  for ways in [Ways.usual, Ways.usual_or_rare] {
    for tried, slips in suspects {
      invariant every made: Theory {
        if suspects[..tried].has(made.slips) and (ways == :usual_or_rare or is_usual(made)) {
          not explains(made, problem, lateness, leeway_for(made.slips))
        }
      }

      found = find_way(problem, slips, lateness, leeway: leeway_for(slips), ways: ways)
      if found is not none { return found }
    }
  }

  none
}

type Ways = usual | usual_or_rare

// The first of these ways to make the slips that gives her answer, or up to `leeway` more.
fn find_way(problem: Problem, slips: [Slip], lateness: Int, leeway: Int, ways: Ways) -> Theory? {
  claim if result is some(theory) {
    theory.slips == slips
      and explains(theory, problem, lateness, leeway)
      and (ways == :usual_or_rare or is_usual(theory))
  } else {
    every made: Theory {
      if made.slips == slips and (ways == :usual_or_rare or is_usual(made)) {
        not explains(made, problem, lateness, leeway)
      }
    }
  }

  if slips.has(:backward) and lateness <= -problem.gap { return none }

  theories(slips).first_where(theory => {
    if ways == :usual and not is_usual(theory) { return false }
    reached = working.lateness(problem, theory)
    judge(reached) is not :fits(_) and reached - leeway <= lateness <= reached
  })
}

// Ignoring a crossfade leaves its length in dead air, and adding it leaves twice that. Whichever of
// these two she slips at, those are more than a breath apart, and fall short of the 40 seconds that
// a 100-second minute can leave. A length of 0 means that there's no such crossfade.
pub spec fn are_telling(into_song: Int, into_station_item: Int) -> Bool {
  lengths = [into_song, into_station_item, into_song + into_station_item]
  every added in lengths {
    added == 0
      or (2 * added + breath < 40
        and every ignored in lengths { not -breath <= 2 * added - ignored <= breath })
  }
}

pub spec fn has_telling_crossfades(problem: Problem) -> Bool {
  problem.before.all(item => item.crossfade == 0)
    and are_telling(overlap(problem.after, :into_song), overlap(problem.after, :into_station_item))
}

// If her only slip is at one such crossfade or both, it's the one that's named.
pub proof fn names_a_slip_at_a_crossfade(problem: Problem, made: Theory, lateness: Int) {
  require has_telling_crossfades(problem)
  require made.slips is [:fade_added] | [:fade_ignored] and makes_sense(made)

  spec reached = working.lateness(problem, made)

  claim if reached != 0 and reached - 2 <= lateness <= reached {
    diagnose(problem, lateness) is some(named) and named.slips == made.slips
  }

  working.misreading_costs_what_it_says(problem, made, made.slips[0])
  prove overlap(problem.after, :both)
    == overlap(problem.after, :into_song) + overlap(problem.after, :into_station_item)
  prove every crossfades: Crossfades { overlap(problem.before, crossfades) == 0 }

  // Her slip leaves dead air, but less than a slip between the columns would.
  prove reached == 0 or -38 < reached < -2

  // Counting only the music never leaves dead air.
  working.counting_only_the_music_costs_the_rest(problem)
  if diagnose(problem, lateness) is some(found) and found.slips is [slip] {
    if slip is :hundred | :carry {
      // These are preferred to a slip at a crossfade, but they cost too much to give her answer.
      working.column_slips_are_large(problem, found)
    } else if slip == :backward {
      working.backward_gap_gives_the_excess(problem, found)
    } else {
      working.misreading_costs_what_it_says(problem, found, slip)
      prove slip is :fade_added | :fade_ignored or working.lateness(problem, found) >= 0
    }
  }
}

// She's never told that her only slip was a backward gap, unless her order was too long and she
// talked for the excess, or up to a breath less. Such a link is always blamed on a single slip.
pub proof fn names_a_backward_gap(problem: Problem, link: Length) {
  spec is_excess = link > 0 and 0 <= -problem.gap - link <= 2
  spec made = Theory { slips: [:backward] }
  spec named = diagnose(problem, link - problem.gap)

  claim if named is some(theory) and theory.slips == [:backward] { is_excess }
  claim if named is some(theory) and link == 0 { not theory.slips.has(:backward) }
  claim if is_excess {
    explains(made, problem, link - problem.gap, 2)
      and named is some(theory)
      and theory.slips.size == 1
  }

  working.backward_gap_gives_the_excess(problem, made)
}
