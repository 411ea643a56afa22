// Invents the problems. The lengths are drawn from ranges that keep the slips apart. Even after its
// crossfade, a forgotten ident costs 4 to 15 seconds and a trail 19 to 30. A slip between the
// columns costs a multiple of 40 or 60, and a crossfade is always more than a breath.
import random { Rng }
import ./diagnosis
import ./level { Level }
import ./problem { Item, Length, Problem, Question, breath }
import ./station { tracks }
import ./working { Slip }

const crate_size = 6
const most_decoys = 3
const drafts_for_columns = 8

// What the next problem should be. `focus` is a slip that it must give a chance to make.
pub data Order { level: Level, question: Question, focus: Slip? = none }

pub fn deal(order: Order, seed: Int) -> Problem {
  var rng = random.new(seed)
  var problem = draft(edit rng, order)

  // Nearly every sum has a minute to borrow, so practice at that takes the draft that has the most.
  if order.focus is some(:hundred | :carry) {
    for _ in 1..drafts_for_columns {
      other = draft(edit rng, order)
      if minutes_crossed(other) > minutes_crossed(problem) { problem = other }
    }
  }

  if order.question == :pick { with_crate(edit rng, problem, order.focus) } else { problem }
}

fn minutes_crossed(problem: Problem) -> Int {
  diagnosis.theories(:carry).count(theory => working.lateness(problem, theory) != 0)
}

// A question about songs is drafted as one about talk, and gets its crate afterward.
fn draft(edit rng: Rng, order: Order) -> Problem {
  claim never panics

  var names = Names { next: rng.below(tracks.size) }
  var before = List<Item>(), after = List<Item>()
  if order.question != :start and order.level.reaches(:weekends) and rng.chance(0.5) {
    before.push(names.song(rng.between(140, 230)))
  }

  if order.question != :pick { after.push(names.song(rng.between(140, 260))) }
  if order.level.reaches(:drivetime) {
    after.push(Item { ..names.song(rng.between(125, 200)), crossfade: crossfade(edit rng, order) })
  }

  after.append(station_items(edit rng, order))
  match order.question {
    // allow(slow-guard): only a crate makes the check loop, and this has none.
    :start => Problem { question: :start, gap: rng.between(70, 130), after }
    :talk => Problem { question: :talk, before, gap: rng.between(45, 150), after }
    :pick => Problem { question: :talk, before, gap: rng.between(160, 230), after }
  }
}

// The trail and the ident that follow the music. The first of them may fade in over it.
fn station_items(edit rng: Rng, order: Order) -> List<Item> {
  fade = crossfade(edit rng, order)
  has_trail = order.focus == :trail or (order.level.reaches(:weekends) and rng.chance(0.3))
  needs_ident = order.focus == :ident or order.question == :pick or fade > 0

  var items = List<Item>()
  if has_trail {
    length = if rng.chance(0.5) { 25 } else { 30 }
    items.push(Item { kind: :trail, title: "Trail for the next show", length, crossfade: fade })
  }

  if needs_ident or rng.chance(0.5) {
    length = rng.between(10, 15)
    items.push(Item {
      kind: :ident,
      title: "Station ident",
      length,
      crossfade: if has_trail { 0 } else { fade },
    })
  }

  items
}

fn crossfade(edit rng: Rng, order: Order) -> Length {
  is_practice = order.focus is some(:fade_added | :fade_ignored)
  if is_practice or (order.level.reaches(:weekends) and rng.chance(0.7)) {
    rng.between(3, 6)
  } else {
    0
  }
}

// Asks which song fits. Beside one that does, the crate has songs that would seem to after a slip.
fn with_crate(edit rng: Rng, problem: Problem, focus: Slip?) -> Problem {
  var lengths: List<Int> = [problem.gap - rng.between(0, breath)]

  var slips = diagnosis.traps(problem)
  rng.shuffle(edit slips)
  slips.sort_by(slip => slip != focus)
  slips.truncate(most_decoys)
  for cost in slips.filter_map(slip => diagnosis.cost(problem, slip)) {
    lengths.push(problem.gap + cost - rng.between(0, breath))
  }

  // Most slips make the gap look longer, so the other songs lean short. One of them may fit too.
  while lengths.size < crate_size {
    length =
      problem.gap + (if rng.chance(0.15) { -rng.between(0, breath) } else { rng.between(-50, 20) })
    if not lengths.has(length) { lengths.push(length) }
  }

  rng.shuffle(edit lengths)
  playing = (problem.before + problem.after).map(item => item.title)
  spare = rng.sample(tracks.filter(track => not playing.has(track.0)), lengths.size)
  crate = List.filled_by(lengths.size, i => song(spare[i], lengths[i]))
  ask_which_song(problem, crate)
}

fn ask_which_song(problem: Problem, crate: List<Item>) -> Problem {
  proved require crate.any(item => problem.gap - breath <= item.length <= problem.gap)
  claim never panics

  Problem { ..problem, question: :pick, crate }
}

fn song(track: (Text, Text), length: Length) -> Item {
  Item { kind: :song, title: track.0, credit: track.1, length }
}

// Goes along the library's shelf, so that no song is in a running order twice.
type Names { next: Int where 0 <= it < tracks.size }

fn Names.song(edit self, length: Length) -> Item {
  @next = (@next + 1) % tracks.size
  song(tracks[@next], length)
}
