// Invents the problems. The lengths are drawn from ranges that keep the slips apart. Even after its
// crossfade, a forgotten ident costs 4 to 15 seconds and a trail 19 to 30. A slip between the
// columns costs a multiple of 40 or 60, and a crossfade is always more than a breath.
import random { Rng }
import ./crate
import ./diagnosis { has_telling_crossfades }
import ./level { Level }
import ./problem { Changes, Item, Length, Problem, Question, airtime }
import ./rescue
import ./round { are_spaced }
import ./slips { Slip }
import ./station { guests, song, tracks }
import ./working

// Neither one of these nor the sum of two is within a breath of what another slip costs.
const overrun_lengths: List<Length> = [33, 34, 36, 50, 52, 55, 57]

// A rescue may have one of these instead.
const long_overrun_lengths: List<Length> = [65, 70, 75, 85, 90, 95, 105, 110, 115]

// A crossfade into a song, and one into the trail or the ident. Within their limits of 12 and 6
// seconds, these are all the pairs that tell adding a crossfade from ignoring one.
const crossfade_pairs: List<(Length, Length)> = [
  (9, 3), (10, 3), (11, 3), (12, 3), (11, 4), (12, 4), (9, 6),
]

const shortest_interview = 100

const drafts_for_columns = 8

// What the next problem should be. `focus` is a slip that it must give a chance to make.
pub data Order { level: Level, question: Question, focus: Slip? = none }

// A guest can't change when the final track must start, so that question never has one.
fn Order.overruns(self) -> Int {
  if @question == :start { return 0 }
  if @level == :breakfast { return 2 }
  if @level.reaches(:afternoons) or @focus == :overrun or @question == :rescue { 1 } else { 0 }
}

fn Order.has_extra_song(self) -> Bool { @level.reaches(:drivetime) }

// The problem as it's planned, and then as it stands after each overrun.
pub fn deal(order: Order, seed: Int) -> List<Problem> {
  claim result.size == order.overruns() + 1 and are_spaced(result)
  claim every plan in result { plan.question == order.question }
  claim every plan in result { has_telling_crossfades(plan) }
  claim if order.question == :rescue {
    every plan in result { ends_cleanly(plan) }
  }

  claim if result.size > 1 { airtime(result[1].before) >= shortest_interview }

  // A rescue fits with a link until its last overrun, and then something has to go.
  claim if order.question == :rescue {
    last = result[result.size - 1]
    rescue.is_fair(last)
      and rescue.is_telling(last)
      and every plan in result[..result.size - 1] { plan.gap >= 10 }
  }

  // Someone who keys every line into a calculator finds a song for the gap that it gives.
  claim if order.question == :pick and order.focus == :hundred {
    crate.suits_a_calculator(result[result.size - 1])
  }

  var rng = random.new(seed)
  var problem = tightest_plan(edit rng, order)

  // Nearly every sum has a minute to borrow, so practice at that takes the draft that has the most.
  if order.focus is some(:hundred | :carry) {
    for _ in 1..drafts_for_columns {
      invariant is_as_ordered(problem, order)

      other = tightest_plan(edit rng, order)
      if minutes_crossed(other) > minutes_crossed(problem) { problem = other }
    }
  }

  plans = plans_leading_to(problem, order.overruns())
  if order.question == :pick { crate.stock(edit rng, plans, order.focus) } else { plans }
}

// Nothing fades into the last item.
spec fn ends_cleanly(problem: Problem) -> Bool { problem.after.last()?.crossfade == 0 }

// However she changes a rescue, the crossfades that are left still tell the two slips apart.
pub proof fn crossfades_stay_telling(order: Order, seed: Int, heard: Int, changes: Changes) {
  claim if deal(order, seed).get(heard) is some(plan) {
    has_telling_crossfades(plan.changed(changes))
  }

  if deal(order, seed).get(heard) is some(plan) { changes_keep_crossfades_telling(plan, changes) }
}

proof fn changes_keep_crossfades_telling(problem: Problem, changes: Changes) {
  require has_telling_crossfades(problem) and (problem.question != :rescue or ends_cleanly(problem))

  claim has_telling_crossfades(problem.changed(changes))
}

spec fn is_as_ordered(problem: Problem, order: Order) -> Bool {
  problem.question == (if order.question == :pick { :talk } else { order.question })
    and (order.overruns() == 0 or is_interview(problem.before, order.overruns()))
    and has_telling_crossfades(problem)
    and (if order.question == :rescue {
      rescue.is_fair(problem) and rescue.is_telling(problem) and ends_cleanly(problem)
    })
}

// A rescue's figures range too widely to keep the slips apart, so it's drafted until they do.
fn tightest_plan(edit rng: Rng, order: Order) -> Problem {
  claim is_as_ordered(result, order)

  if order.question != :rescue { return draft(edit rng, order) }

  loop {
    drafted = draft(edit rng, order)
    problem = rescue.overfill(edit rng, drafted)
    if rescue.is_telling(problem) { return problem }
  }
}

// The tightest problem is drafted first. Taking an overrun away only widens its gap, so the earlier
// plans are workable too.
fn plans_leading_to(problem: Problem, overruns: Int) -> List<Problem> {
  proved require overruns == 0 or is_interview(problem.before, overruns)
  claim result.size == overruns + 1 and are_spaced(result)
  claim every plan in result {
    plan.question == problem.question and plan.after == problem.after
  }

  claim if has_telling_crossfades(problem) {
    every plan in result { has_telling_crossfades(plan) }
  }

  claim if overruns > 0 { airtime(result[1].before) >= shortest_interview }
  claim result[overruns] == problem
  claim every heard in 0..overruns {
    result[heard].gap >= problem.gap + problem.before[overruns].length
  }

  List.filled_by(overruns + 1, heard => {
    known = problem.before.size - overruns + heard
    Problem {
      ..problem,
      before: problem.before[..known],
      gap: problem.gap + airtime(problem.before[known..]),
    }
  })
}

// A guest, and then this many overruns.
spec fn is_interview(items: [Item], overruns: Int) -> Bool {
  items.size == overruns + 1
    and items.size > 0
    and items[0].length >= shortest_interview
    and every item in items { item.length >= 30 and item.crossfade == 0 }
}

fn minutes_crossed(problem: Problem) -> Int {
  diagnosis.usual_theories(:carry).count(theory => working.lateness(problem, theory) != 0)
}

// A rescue or a question about songs is drafted as one about talk, and gets its crate afterward.
fn draft(edit rng: Rng, order: Order) -> Problem {
  claim never panics
  claim order.overruns() == 0 or is_interview(result.before, order.overruns())
  claim result.question == if order.question == :start { :start } else { :talk }
  claim has_telling_crossfades(result)
  claim if order.question == :rescue { ends_cleanly(result) }

  var names = Names { next: rng.below(tracks.size) }
  var before = List<Item>(), after = List<Item>()
  if order.overruns() > 0 {
    before = interview(edit rng, order)
  } else if order.question != :start and order.level.reaches(:weekends) and rng.chance(0.5) {
    before.push(names.song(rng.between(140, 230)))
  }

  // A rescue's songs are long enough for a much shorter spare to be a song too.
  is_rescue = order.question == :rescue
  if order.question != :pick {
    after.push(names.song(rng.between(if is_rescue { 200 } else { 140 }, 260)))
  }

  (song_fade, station_fade) = crossfades(edit rng, order)
  if order.has_extra_song() {
    length = if is_rescue { rng.between(200, 240) } else { rng.between(125, 200) }
    after.push(Item { ..names.song(length), crossfade: song_fade })
  }

  after.append(station_items(edit rng, order, station_fade))
  match order.question {
    // allow(slow-guard): only a crate makes the check loop, and this has none.
    :start => Problem { question: :start, gap: rng.between(70, 130), after }
    :talk | :rescue => Problem { question: :talk, before, gap: rng.between(45, 150), after }
    :pick => Problem { question: :talk, before, gap: rng.between(160, 230), after }
  }
}

fn interview(edit rng: Rng, order: Order) -> List<Item> {
  claim is_interview(result, order.overruns())

  (name, fame) = guests[rng.below(guests.size)]
  var items: List<Item> = [
    Item {
      kind: :guest,
      title: name,
      credit: fame,
      length: shortest_interview + 5 * rng.between(0, 16),
    },
  ]
  lengths = if order.question == :rescue {
    overrun_lengths + long_overrun_lengths
  } else {
    overrun_lengths
  }

  for count in 0..order.overruns() {
    title = if count == 0 { "Overrun" } else { "“Just one more thing”" }
    items.push(Item { kind: :overrun, title, length: lengths[rng.below(lengths.size)] })
  }

  items
}

// The trail and the ident that follow the music. The first of them may fade in over it.
fn station_items(edit rng: Rng, order: Order, fade: Length) -> List<Item> {
  has_trail = order.focus == :trail
    or order.question == :rescue
    or (order.level.reaches(:weekends) and rng.chance(0.3))
  needs_ident = order.focus == :ident or order.question is :pick | :rescue or fade > 0

  var items = List<Item>()
  if has_trail {
    length = if rng.chance(0.5) { 25 } else { 30 }
    items.push(Item { kind: :trail, title: "Trail for the next show", length, crossfade: fade })
  }

  if needs_ident or rng.chance(0.5) {
    length = rng.between(10, 15)
    items.push(Item {
      kind: :ident,
      title: "Station ident",
      length,
      crossfade: if has_trail { 0 } else { fade },
    })
  }

  items
}

// The crossfade into the extra song, and the one into the trail or the ident. Either may be 0.
fn crossfades(edit rng: Rng, order: Order) -> (Length, Length) {
  song_fade = if order.has_extra_song() { crossfade(edit rng, order) } else { 0 }
  station_fade = crossfade(edit rng, order)
  if song_fade == 0 or station_fade == 0 { return (song_fade, station_fade) }

  crossfade_pairs[rng.below(crossfade_pairs.size)]
}

fn crossfade(edit rng: Rng, order: Order) -> Length {
  is_practice = order.focus is some(:fade_added | :fade_ignored)
  if is_practice or (order.level.reaches(:weekends) and rng.chance(0.7)) {
    rng.between(3, 6)
  } else {
    0
  }
}

// Goes along the library's shelf, so that no song is in a running order twice.
type Names { next: Int where 0 <= it < tracks.size }

fn Names.song(edit self, length: Length) -> Item {
  @next = (@next + 1) % tracks.size
  song(tracks[@next], length)
}
