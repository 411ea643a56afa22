// The page's state. The whole drill is saved, down to the open problem and whether she has seen
// its hint, so neither a reload nor a second tab gives her a fresh try.
import json
import storage
import tab
import ./playback
import ./rules/drill { Change, Drill, opening }
import ./rules/problem { Problem }
import ./rules/round { Move }

const storage_key = "drill"

// Even the first problem is dealt at random, or it would come back after she had read its hint.
var opening_seed = new_seed()

fn new_seed() -> Int { Random.below(1_000_000_000) }

live saved = storage.slot(storage_key, opening(@opening_seed), on.outside_change: playback.stop())

pub live now = @saved.value

// She's answering, from standby on, or watching her answer play out, or reading its verdict.
pub type Phase = answering | watching | reading

table phase_of(is_answered: Bool, is_playing: Bool) -> Phase {
  false | _     => :answering
  true  | true  => :watching
  true  | false => :reading
}

pub live phase = phase_of(@now.round.filler is not none, playback.clock is not none)

// An answer is marked at once, but her standing mustn't give the verdict away while it plays out.
var before_answer: Drill? = none
pub live revealed = if @phase == :watching { @before_answer else @now } else { @now }

// The time that the studio clock and the chart's playhead show.
pub live clock = playback.clock else resting_time(@now)

fn resting_time(drill: Drill) -> Int {
  lateness = drill.round.lateness() else return drill.round.clock()
  playback.last_second(lateness)
}

// A step that takes this long means that the page was frozen or the computer asleep, which no event
// need announce.
const stalled_step = 1s

// A tab counts only the time for which it's showing the page. Each tick names the time and doesn't
// add to it, so two tabs don't run the clock twice as fast.
task run_clock {
  run while @now.round.is_clock_running()
  restart on @now.showing()

  var time = Duration.from_seconds(resting_time(@now))
  loop {
    await until tab.visible
    var counted_to = Clock.monotonic()
    while tab.visible {
      await race(() => await sleep(100ms), () => { await until not tab.visible })
      step = Clock.monotonic() - counted_to
      counted_to += step
      if step < stalled_step { time += step }

      // Another tab may have run the clock meanwhile.
      time = max(time, Duration.from_seconds(resting_time(@now)))
      if tab.visible and time.seconds() > resting_time(@now) { make(:tick(time.seconds())) }
    }
  }
}

// Every change to the saved drill comes through here, as the claims in app.stet say.
fn apply(change: Change) {
  shown = @now.showing()
  @saved.change(it => it.apply(change, shown))
}

// The only way to learn whether the browser will save the drill is to try it with a copy.
fn can_save() -> Bool {
  claim before Storage.set(_, key, _) { key != storage_key }

  is_saved = Storage.set(:local, "trial", json.encode(@now))
  _ = Storage.set(:local, "trial", none)
  is_saved
}

// A browser that has stopped saving may still hold this problem, and would serve it again unhinted.
fn would_forget_hint(problem: Problem) -> Bool {
  if can_save() { return false }

  text = Storage.get(:local, storage_key) else return false
  json.try_decode<Drill>(text) is some(stored) and stored.could_credit(problem)
}

pub fn make(move: Move) {
  shown = copy @now
  was_answering = @phase == :answering
  if move is :ask_for_hint and would_forget_hint(shown.round.problem) { return }
  apply(:make(move))

  is_just_marked = was_answering and @phase != :answering
  if not is_just_marked { return }
  if Window.matches_media("(prefers-reduced-motion: reduce)") {
    playback.settle()
  } else {
    playback.play(resting_time(shown), resting_time(@now))
    @before_answer = shown
  }
}

pub fn replay() {
  @before_answer = none
  playback.play(@now.round.problem.opens_at(), resting_time(@now))
}

fn move_on(change: Change) {
  if not playback.is_settling { apply(change) }
}

pub fn deal_next() { move_on(:deal_next(new_seed())) }

pub fn end_shift() { move_on(:end_shift) }

pub fn start_over() {
  playback.stop()
  @saved.set(opening(new_seed()))
}
