// A problem is the end of a running order with one slot left open. Whatever the question, an
// answer comes down to an item that fills that slot.
import json { Json }
import ./timing { hour }

// The most silence before the news that still counts as a fit.
pub const breath = 2

pub const longest_item = 900

pub type Length = Int where 0 <= it <= longest_item
pub type Kind = song | talk | ident | trail | guest | overrun
pub Kind is Json

// An item with a crossfade starts that many seconds before the previous one ends.
pub data Item { kind: Kind, title: Text, credit: Text = "", length: Length, crossfade: Length = 0 }
  where crossfade <= length

pub Item is Json

// How much later the show ends for having these items in it.
pub fn airtime(items: [Item]) -> Int { items.sum(item => item.length - item.crossfade) }

pub type Question = start | talk | pick
pub Question is Json

// A time is on the clock if the question is when to start, and is otherwise a length. A song is
// given by its position in the crate. Silence is what she answers by running out of time.
pub type Answer = time(Int) | song(Int) | silence

pub type Verdict = fits(spare: Int) | dead_air(seconds: Int) | chopped(seconds: Int)

// Judges a show that ends this many seconds after the hour, or before it if that's negative.
pub fn judge(lateness: Int) -> Verdict {
  claim (result is :fits(_)) == (-2 <= lateness <= 0)

  if lateness > 0 { return :chopped(lateness) }
  if lateness < -breath { :dead_air(-lateness) } else { :fits(-lateness) }
}

// `gap` is the length of the open slot, which lies between `before` and `after`. The times on the
// clock are counted back from it, so they can't contradict it.
pub data Problem {
  question: Question,
  before: List<Item> = [],
  gap: Length,
  after: List<Item>,
  crate: List<Item> = [],
} where gap > breath and can_be_asked(question, gap, after, crate)

pub Problem is Json

// The track that she starts has no crossfade, so that it starts at just the time that she gives,
// and a crate has a song that fits.
fn can_be_asked(question: Question, gap: Length, after: [Item], crate: [Item]) -> Bool {
  match question {
    :start => after.size > 0 and after[0].crossfade == 0
    :talk => true
    :pick => crate.any(song => gap - breath <= song.length <= gap)
  }
}

pub fn Problem.slot_starts_at(self) -> Int { hour - airtime(@after) - @gap }

pub fn Problem.opens_at(self) -> Int { @slot_starts_at() - airtime(@before) }

// What an answer puts in the slot. It's none for one that can't be played, such as a time that has
// already gone.
pub fn Problem.fill(self, answer: Answer) -> Item? {
  match (@question, answer) {
    (_, :silence) => Item { kind: :talk, title: "Nothing cued", length: 0 }
    (:start, :time(at)) => link(try Length.of(try at.checked_sub(@slot_starts_at())))
    (:talk, :time(length)) => link(try Length.of(length))
    (:pick, :song(position)) => Item { ..try @crate.get(position), crossfade: 0 }
    else => none
  }
}

fn link(length: Length) -> Item { Item { kind: :talk, title: "You, on the mic", length } }

// How many seconds after the hour the show ends with this item in the slot.
pub fn Problem.lateness(self, filler: Item) -> Int { filler.length - filler.crossfade - @gap }

pub fn Problem.accepts(self, answer: Answer) -> Bool {
  filler = @fill(answer) else return false
  judge(@lateness(filler)) is :fits(_)
}

// Every problem has a workable answer, and this is one.
pub fn Problem.solution(self) -> Answer {
  claim @accepts(result)
  claim never panics

  match @question {
    :start => :time(@slot_starts_at() + @gap)
    :talk => :time(@gap)
    :pick => {
      position = @crate.find_where(song => @gap - breath <= song.length <= @gap)
      :song(position else panic("a crate always holds a song that fits"))
    }
  }
}

// The earliest and the latest start, or the shortest and the longest link.
pub fn Problem.fitting_times(self) -> (Int, Int) {
  require @question != :pick
  claim every time: Int { @accepts(:time(time)) == (result.0 <= time <= result.1) }

  exact = if @question == :start { @slot_starts_at() + @gap } else { @gap }
  (exact - breath, exact)
}

pub fn Problem.fitting_songs(self) -> List<Item> {
  require @question == :pick
  claim every position, song in @crate { result.has(song) == @accepts(:song(position)) }
  claim every song in result { @crate.has(song) }

  @crate.filter(song => @gap - breath <= song.length <= @gap)
}

// These say what fits in the terms of each question, so that they don't lean on `fill`.
pub proof fn accepts_just_what_fits(problem: Problem, time: Int, position: Int) {
  spec rest = airtime(problem.after)
  spec all_but_slot = problem.opens_at() + airtime(problem.before) + rest

  claim if problem.question == :start {
    problem.accepts(:time(time)) == (3598 <= time + rest <= 3600)
  }

  claim if problem.question == :talk {
    problem.accepts(:time(time)) == (3598 <= all_but_slot + time <= 3600)
  }

  claim if problem.question == :pick and problem.crate.get(position) is some(song) {
    problem.accepts(:song(position)) == (3598 <= all_but_slot + song.length <= 3600)
  }
}

// A miss is played too. All that's refused is a time that has gone, a link of over fifteen minutes,
// a song that isn't in the crate, and an answer to another kind of question.
pub proof fn plays_whatever_can_be_played(problem: Problem, answer: Answer) {
  claim (problem.fill(answer) is not none) == match (problem.question, answer) {
    (:start, :time(at)) => 0 <= at - problem.slot_starts_at() <= 15 * 60
    (:talk, :time(length)) => 0 <= length <= 15 * 60
    (:pick, :song(position)) => 0 <= position < problem.crate.size
    else => answer is :silence
  }
}

// Nobody gets a problem right by letting the clock run out.
pub proof fn silence_never_fits(problem: Problem) { claim not problem.accepts(:silence) }
