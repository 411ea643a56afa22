// A problem is the end of a running order with one slot left open. Whatever the question, an
// answer comes down to an item that fills that slot. In a rescue, she may change what follows too.
import json { Json }
import ./timing { hour }

// The most silence before the news that still counts as a fit.
pub const breath = 2

pub const longest_item = 900

pub type Length = Int where 0 <= it <= longest_item

// A gap is below zero if the running order is too long even with nothing in the slot.
pub type Gap = Int where -hour <= it <= longest_item

pub type Kind = song | talk | ident | trail | guest | overrun
pub Kind is Json

// An item with a crossfade starts that many seconds before the previous one ends.
pub data Item { kind: Kind, title: Text, credit: Text = "", length: Length, crossfade: Length = 0 }
  where crossfade <= length

pub Item is Json

// How much later the show ends for having these items in it.
pub fn airtime(items: [Item]) -> Int { items.sum(item => item.length - item.crossfade) }

pub type Question = start | talk | pick | rescue
pub Question is Json

// What she does to a rescue's running order. `spare` is the position in the crate of the song that
// takes the last one's place.
pub data Changes { drops_trail: Bool = false, spare: Int? = none }

pub Changes is Json

// A time is on the clock if the question is when to start, and is otherwise a length. A song is
// given by its position in the crate. Silence is what she answers by running out of time.
pub type Answer = time(Int) | song(Int) | rescue(changes: Changes, link: Int) | silence

pub fn Answer.changes(self) -> Changes {
  if self is :rescue(changes, _) { changes } else { Changes {} }
}

pub type Verdict = fits(seconds: Int) | dead_air(seconds: Int) | chopped(seconds: Int)

// Judges a show that ends this many seconds after the hour, or before it if that's negative.
pub fn judge(lateness: Int) -> Verdict {
  claim (result is :fits(_)) == (-2 <= lateness <= 0)

  if lateness > 0 { return :chopped(lateness) }
  if lateness < -breath { :dead_air(-lateness) } else { :fits(-lateness) }
}

// `gap` is the length of the open slot, which lies between `before` and `after`. The times on the
// clock are counted back from it, so they can't contradict it. A rescue's crate has its spares.
pub data Problem {
  question: Question,
  before: List<Item> = [],
  gap: Gap,
  after: List<Item>,
  crate: List<Item> = [],
} where can_be_asked(question, gap, after, crate)

pub Problem is Json

// The track that she starts has no crossfade, so that it starts at just the time that she gives,
// and a crate has a song that fits.
fn can_be_asked(question: Question, gap: Gap, after: [Item], crate: [Item]) -> Bool {
  match question {
    :start => gap > breath and after.size > 0 and after[0].crossfade == 0
    :talk => gap > breath
    :pick => gap > breath and crate.any(song => gap - breath <= song.length <= gap)
    :rescue => can_be_rescued(gap, after, crate)
  }
}

// No link that would fit is too long to play, any spare can take the last song's place, and one of
// them is enough by itself.
fn can_be_rescued(gap: Gap, after: [Item], spares: [Item]) -> Bool {
  last = after[find_last_song(after) else return false]
  0 <= gap + airtime(after) <= longest_item
    and spares.all(spare => spare.kind == :song and spare.length >= last.crossfade)
    and spares.any(spare => spare.length <= gap + last.length)
}

// It's none unless these are one or two songs, perhaps a trail, and the ident.
fn find_last_song(items: [Item]) -> Int? {
  songs = if items.get(1)?.kind == :song { 2 } else { 1 }
  trails = if items.get(songs)?.kind == :trail { 1 } else { 0 }
  if items.size != songs + trails + 1 { return none }
  if items[0].kind == :song and items[items.size - 1].kind == :ident { songs - 1 } else { none }
}

fn Problem.last_song_position(self) -> Int {
  find_last_song(@after) else panic("only a rescue's running order is asked for its last song")
}

pub fn Problem.last_song(self) -> Item { @after[@last_song_position()] }

pub fn Problem.spare(self, changes: Changes) -> Item? { @crate.get(try changes.spare) }

// The running order that she chose. Whatever her changes save goes to the gap.
pub fn Problem.changed(self, changes: Changes) -> Problem {
  claim never panics
  claim result.question == @question and result.before == @before
  claim result.slot_starts_at() == @slot_starts_at()
  claim if @question != :rescue or changes == Changes {} { result == self }

  if @question != :rescue { return self }

  var after = copy @after
  last = @last_song_position()
  if @spare(changes) is some(spare) {
    after[last] = Item { ..spare, crossfade: after[last].crossfade }
  }

  if changes.drops_trail and after[last + 1].kind == :trail { _ = after.remove(last + 1) }
  prove find_last_song(after) == last
  Problem { ..self, gap: @gap + airtime(@after) - airtime(after), after }
}

pub fn Problem.slot_starts_at(self) -> Int { hour - airtime(@after) - @gap }

pub fn Problem.opens_at(self) -> Int { @slot_starts_at() - airtime(@before) }

pub fn Problem.has_guest(self) -> Bool { @before.any(item => item.kind == :guest) }

// What an answer puts in the slot. It's none for one that can't be played, such as a time that has
// already gone.
pub fn Problem.fill(self, answer: Answer) -> Item? {
  match (@question, answer) {
    (_, :silence) => Item { kind: :talk, title: "Nothing cued", length: 0 }
    (:start, :time(at)) => link(try Length.of(try at.checked_sub(@slot_starts_at())))
    (:talk | :rescue, :time(length)) => link(try Length.of(length))
    (:rescue, :rescue(changes, length)) if changes.spare is none or @spare(changes) is not none =>
      link(try Length.of(length))
    (:pick, :song(position)) => Item { ..try @crate.get(position), crossfade: 0 }
    else => none
  }
}

fn link(length: Length) -> Item { Item { kind: :talk, title: "You, on the mic", length } }

// How many seconds after the hour the show ends with this item in the slot.
pub fn Problem.lateness(self, filler: Item) -> Int { filler.length - filler.crossfade - @gap }

pub fn Problem.accepts(self, answer: Answer) -> Bool {
  filler = @fill(answer) else return false
  judge(@changed(answer.changes()).lateness(filler)) is :fits(_)
}

// Changes that work, and the longest link that they leave room for.
pub fn Problem.suggested_rescue(self) -> (Changes, Int) {
  require @question == :rescue
  claim @accepts(:rescue(result.0, result.1))

  if @gap >= 0 { return (Changes {}, @gap) }

  shortest = @crate.map(spare => spare.length).min()
  changes = Changes { spare: @crate.find_where(spare => spare.length == shortest) }
  (changes, @changed(changes).gap)
}

// Every problem has a workable answer, and this is one.
pub fn Problem.solution(self) -> Answer {
  claim @accepts(result)
  claim never panics

  match @question {
    :start => :time(@slot_starts_at() + @gap)
    :talk => :time(@gap)
    :pick => {
      position = @crate.find_where(song => @gap - breath <= song.length <= @gap)
      :song(position else panic("a crate always holds a song that fits"))
    }
    :rescue => {
      (changes, length) = @suggested_rescue()
      :rescue(changes, length)
    }
  }
}

// The earliest and the latest start, or the shortest and the longest link, with the running order
// as it stands.
pub fn Problem.fitting_times(self) -> (Int, Int) {
  require @question != :pick
  claim every time: Int { @accepts(:time(time)) == (result.0 <= time <= result.1) }

  exact = if @question == :start { @slot_starts_at() + @gap } else { @gap }
  (if @question == :rescue { max(exact - breath, 0) } else { exact - breath }, exact)
}

pub fn Problem.fitting_songs(self) -> List<Item> {
  require @question == :pick
  claim every position, song in @crate { result.has(song) == @accepts(:song(position)) }
  claim every song in result { @crate.has(song) }

  @crate.filter(song => @gap - breath <= song.length <= @gap)
}

// These say what fits in the terms of each question, so that they don't lean on `fill`.
pub proof fn accepts_just_what_fits(problem: Problem, time: Int, position: Int) {
  spec rest = airtime(problem.after)
  spec all_but_slot = problem.opens_at() + airtime(problem.before) + rest

  claim if problem.question == :start {
    problem.accepts(:time(time)) == (3598 <= time + rest <= 3600)
  }

  claim if problem.question == :talk {
    problem.accepts(:time(time)) == (3598 <= all_but_slot + time <= 3600)
  }

  claim if problem.question == :pick and problem.crate.get(position) is some(song) {
    problem.accepts(:song(position)) == (3598 <= all_but_slot + song.length <= 3600)
  }
}

// This says what a rescue plays item by item, so that it doesn't lean on `changed`. Nothing that
// she dropped or swapped out takes any time, and any changes and link that end on time are
// accepted.
pub proof fn counts_just_what_she_chose(problem: Problem, changes: Changes, length: Int) {
  require problem.question == :rescue and length >= 0
  require if changes.spare is some(position) { 0 <= position < problem.crate.size }
  require problem.after[problem.after.size - 2].kind == :trail

  spec songs = problem.after.size - 2
  spec song = problem.after[songs - 1]
  spec trail = problem.after[songs]
  spec ident = problem.after[songs + 1]
  spec last = if changes.spare is some(position) { problem.crate[position] } else { song }
  spec ends_at = problem.slot_starts_at()
    + length
    + airtime(problem.after[..songs - 1])
    + (last.length - song.crossfade)
    + (if changes.drops_trail { 0 } else { trail.length - trail.crossfade })
    + (ident.length - ident.crossfade)
  spec chosen = problem.changed(changes)

  claim chosen.after[..songs]
    == problem.after[..songs - 1] + [Item { ..last, crossfade: song.crossfade }]
  claim if changes.drops_trail {
    chosen.after[songs..] == [ident]
  } else {
    chosen.after[songs..] == [trail, ident]
  }

  claim length - chosen.gap == ends_at - 3600
  claim problem.accepts(:rescue(changes, length)) == (3598 <= ends_at <= 3600)

  // So the links that the verdict says fit her order are just those that would have been accepted.
  claim problem.accepts(:rescue(changes, length)) == chosen.accepts(:time(length))
}

pub proof fn ident_is_never_lost(problem: Problem, changes: Changes) {
  claim problem.changed(changes).after.last() == problem.after.last()
  claim if problem.question == :rescue { problem.after.last()?.kind == :ident }
}

// A miss is played too. All that's refused is a time that has gone, a link of over fifteen minutes,
// a song that isn't in the crate, and an answer to another kind of question.
pub proof fn plays_whatever_can_be_played(problem: Problem, answer: Answer) {
  claim (problem.fill(answer) is not none) == match (problem.question, answer) {
    (:start, :time(at)) => 0 <= at - problem.slot_starts_at() <= 15 * 60
    (:talk | :rescue, :time(length)) => 0 <= length <= 15 * 60
    (:rescue, :rescue(changes, length)) => 0 <= length <= 15 * 60
      and (if changes.spare is some(position) { 0 <= position < problem.crate.size })
    (:pick, :song(position)) => 0 <= position < problem.crate.size
    else => answer is :silence
  }
}

// Nobody gets a problem right by letting the clock run out. By then, a rescue is too long.
pub proof fn silence_never_fits(problem: Problem) {
  claim if problem.question != :rescue or problem.gap < 0 { not problem.accepts(:silence) }
}
