// One problem, from when it's dealt until it's marked. If a guest is going to overrun, it starts on
// standby with the plan as written. Going live starts the clock, and each overrun then replaces the
// problem with a tighter one.
import json { Json }
import ./diagnosis
import ./problem { Answer, Item, Length, Problem, judge }
import ./working { Slip }

// A further overrun is announced when the guest has this many seconds left.
const warning = 5

// For this many seconds after the plan changes, she may not have noticed.
const reaction_time = 3

pub data Live { clock: Int, replanned_at: Int, old_plan: Problem }
pub Live is Json

pub type Round {
  pub readonly problem: Problem,
  pub readonly focus: Slip? = none,
  pub readonly is_hinted: Bool = false,
  // What her answer put in the slot, once she has given it.
  pub readonly filler: Item? = none,
  // The problem as it will be after each overrun that's still to come.
  replans: List<Problem> = [],
  // How many seconds the guest has left when she hears of the first overrun.
  notice: Length = 0,
  pub readonly on_air: Live? = none,
}

pub Round is Json

pub fn Round.new(
  take problem: Problem,
  focus: Slip? = none,
  take replans: List<Problem> = [],
  notice: Length = 0,
) -> Round {
  Round { problem, focus, replans, notice }
}

pub type Move = ask_for_hint | answer(Answer) | go_live | tick(clock: Int)

// What's remembered of a marked round. `traps` has the slips that she had the chance to make.
pub data Mark {
  lateness: Int,
  is_hinted: Bool,
  is_timed_out: Bool = false,
  slips: List<Slip> = [],
  traps: List<Slip> = [],
}

pub Mark is Json

pub fn Mark.fits(self) -> Bool { judge(@lateness) is :fits(_) }

pub fn Round.is_on_standby(self) -> Bool { @on_air is none and not @replans.is_empty() }

pub fn Round.has_more_to_come(self) -> Bool { @is_clock_running() and not @replans.is_empty() }

pub fn Round.is_open(self) -> Bool { @filler is none and not @is_on_standby() }

// A hint stops the clock, so that nobody has to work at a speed that they can't.
pub fn Round.is_clock_running(self) -> Bool {
  @on_air is not none and @filler is none and not @is_hinted
}

pub fn Round.seconds_left(self) -> Int? { @problem.slot_starts_at() - (try @on_air).clock }

pub fn Round.is_timed_out(self) -> Bool { @seconds_left() == 0 }

// Whether the plan changed just as she gave an answer that would have fitted. It goes unmarked.
pub fn Round.is_overtaken(self, answer: Answer) -> Bool {
  // It's no second try at an answer that was always wrong, or that came long after the change.
  claim if result {
    @on_air is some(air) and air.old_plan.accepts(answer) and air.clock - air.replanned_at < 3
  }

  now = @on_air else return false
  @is_clock_running()
    and now.clock < now.replanned_at + reaction_time
    and now.old_plan.accepts(answer)
    and not @problem.accepts(answer)
}

// Returns the mark if this is the move that ends the round.
pub fn Round.make(edit self, move: Move) -> Mark? {
  claim if old @filler is not none { result is none and identical(self, old self) }
  claim if old @is_hinted { @is_hinted }
  claim if old @is_open() and move is :ask_for_hint { @is_hinted }
  claim if result is some(mark) {
    mark.is_hinted == old @is_hinted
      and @filler is some(filler)
      and mark.lateness == @problem.lateness(filler)
  }

  // Any answer that fits the problem in front of her is accepted.
  claim if old @is_open() and move is :answer(answer) and (old @problem).accepts(answer) {
    result is some(mark) and mark.fits()
  }

  // Fit or miss, what's marked is the answer that she gave, to the problem that she gave it for.
  // One that can't be played, or that was overtaken, changes nothing.
  claim if move is :answer(given) {
    played = (old @problem).fill(given)
    if old @is_open() and played is not none and not (old self).is_overtaken(given) {
      result is not none and identical(self, Round { ..old self, filler: played })
    } else {
      result is none and identical(self, old self)
    }
  }

  // The mark that's returned is the one that the page shows, and no round ends without it.
  claim if old @filler is none { result == @mark() }

  if @filler is not none { return none }
  match move {
    :ask_for_hint if @is_open() => @is_hinted = true
    :answer(answer) if @is_open() and not @is_overtaken(answer) => @filler = @problem.fill(answer)
    :go_live if @is_on_standby() => @replan(@replans[0].slot_starts_at() - @notice)
    :tick(clock) if @is_clock_running() => @run_clock_to(clock)
    else => {}
  }

  @mark()
}

fn Round.replan(edit self, clock: Int) {
  old_plan = replace(edit @problem, @replans.remove(0))
  @on_air = Live { clock, replanned_at: clock, old_plan }
}

// The clock never goes back, and however far it jumps, it stops at the next thing that happens.
fn Round.run_clock_to(edit self, clock: Int) {
  guest_ends_at = @problem.slot_starts_at()
  if not @replans.is_empty() and clock >= guest_ends_at - warning {
    return @replan(guest_ends_at - warning)
  }

  if edit @on_air is some(now) { now.clock = max(now.clock, min(clock, guest_ends_at)) }
  if clock >= guest_ends_at { @filler = @problem.fill(:silence) }
}

pub fn Round.mark(self) -> Mark? {
  claim (result is none) == (@filler is none)

  lateness = @problem.lateness(try @filler)
  if @is_timed_out() {
    return Mark { lateness, is_hinted: @is_hinted, is_timed_out: true }
  }

  slips = diagnosis.diagnose(@problem, lateness)?.slips else []
  Mark { lateness, is_hinted: @is_hinted, slips, traps: diagnosis.traps(@problem) }
}
