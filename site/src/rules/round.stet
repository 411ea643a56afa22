// One problem, from when it's dealt until it's marked. If a guest is going to overrun, it starts on
// standby with the plan as written. Going live starts the clock, and each overrun then replaces the
// problem with a tighter one.
import json { Json }
import ./diagnosis
import ./old_saves
import ./problem { Answer, Changes, Item, Length, Problem, judge }
import ./slips { Slip, Theory }
import ./working

// A further overrun is announced when the guest has this many seconds left.
const warning = 5

// For this many seconds after the plan changes, she may not have noticed.
const reaction_time = 3

pub data Live { clock: Int, replanned_at: Int, old_plan: Problem }
pub Live is Json

pub type Round {
  pub readonly problem: Problem,
  pub readonly focus: Slip? = none,
  pub readonly is_hinted: Bool = false,
  // She read the hint when she first met this problem, and hasn't asked for it since it came back.
  pub readonly is_hint_put_away: Bool = false,
  // What her answer put in the slot, once she has given it.
  pub readonly filler: Item? = none,
  // The changes that she answered a rescue with. What she has only selected isn't here.
  pub readonly changes: Changes = Changes {},
  // The problem as it will be after each overrun that's still to come.
  pub readonly replans: List<Problem> = [],
  // How many seconds the guest has left when she hears of the first overrun.
  pub readonly notice: Length = 0,
  pub readonly on_air: Live? = none,
  // The plan before the latest overrun, if she missed too soon after it to have replanned.
  pub readonly overtaken_plan: Problem? = none,
  // Where `dealt_plans` are kept once she has gone live, and they begin to replace each other.
  pub readonly standby_plans: List<Problem> = [],
}
  // A round always leaves her time to answer. A saved one is checked for this as it's loaded.
  claim if @on_air is some(now) {
    is_on_schedule(@problem, @replans, now.clock, @filler)
  } else {
    can_go_live(@problem, @replans, @notice)
  }
  claim if @filler is none { @changes == Changes {} }

// Each overrun keeps the guest on for at least another half a minute.
pub fn are_spaced(plans: [Problem]) -> Bool {
  every i in 1..plans.size {
    plans[i].slot_starts_at() >= plans[i - 1].slot_starts_at() + 30
  }
}

// After its last overrun, a rescue is too long to be left as it is.
pub fn needs_an_answer(last_plan: Problem) -> Bool {
  last_plan.question != :rescue or last_plan.gap < 0
}

// The clock starts after the guest does, and early enough for her to take in the first overrun
// before she hears of a second.
pub fn can_go_live(problem: Problem, replans: [Problem], notice: Int) -> Bool {
  replans.is_empty()
    or (are_spaced(replans)
      and needs_an_answer(replans[replans.size - 1])
      and warning + reaction_time < notice <= replans[0].slot_starts_at() - problem.opens_at())
}

// The clock hasn't passed the next announcement, and only reaches the gap if nothing was cued.
spec fn is_on_schedule(problem: Problem, replans: [Problem], clock: Int, filler: Item?) -> Bool {
  ends_at = problem.slot_starts_at()
  if replans.is_empty() {
    needs_an_answer(problem) and (clock < ends_at or (clock == ends_at and filler?.length == 0))
  } else {
    clock < ends_at - warning
      and replans[0].slot_starts_at() >= ends_at + 30
      and are_spaced(replans)
      and needs_an_answer(replans[replans.size - 1])
  }
}

pub Round is Json

pub fn Round.new(
  take problem: Problem,
  focus: Slip? = none,
  take replans: List<Problem> = [],
  notice: Length = 0,
) -> Round {
  proved require can_go_live(problem, replans, notice)

  Round { problem, focus, replans, notice }
}

// The problem as it was dealt: as planned, and then after each overrun.
pub fn Round.dealt_plans(self) -> List<Problem> {
  now = @on_air else return [@problem] + @replans
  if old_saves.has_lost_its_plans(self) {
    return old_saves.recover_plans([now.old_plan, @problem] + @replans)
  }

  @standby_plans
}

// Whether a round would still come back with the figures that it had. That an old save's plans are
// recovered rightly is only tested.
pub spec fn keeps_its_figures(was: Round, now: Round) -> Bool {
  now.notice == was.notice
    and old_saves.has_lost_its_plans(now) == old_saves.has_lost_its_plans(was)
    and (old_saves.has_lost_its_plans(was) or now.dealt_plans() == was.dealt_plans())
}

// The same problem from its beginning. It's no practice case, and she can't unread its hint.
pub fn Round.again(self) -> Round {
  claim [result.problem] + result.replans == @dealt_plans() and result.notice == @notice
  claim result.on_air is none and result.filler is none and result.focus is none
  claim result.is_hinted == @is_hinted and not result.is_hint_showing()

  plans = @dealt_plans()
  if not can_go_live(plans[0], plans[1..], @notice) { panic("it went live the first time") }

  Round {
    problem: plans[0],
    replans: plans[1..],
    notice: @notice,
    is_hinted: @is_hinted,
    is_hint_put_away: @is_hinted,
    standby_plans: [],
  }
}

pub type Move = ask_for_hint | answer(Answer) | go_live | tick(clock: Int)

// What's remembered of a marked round. `traps` has the slips that she had the chance to make.
pub data Mark {
  lateness: Int,
  is_hinted: Bool,
  is_timed_out: Bool = false,
  slips: List<Slip> = [],
  traps: List<Slip> = [],
}

pub Mark is Json

pub fn Mark.fits(self) -> Bool { judge(@lateness) is :fits(_) }

pub fn Round.is_on_standby(self) -> Bool { @on_air is none and not @replans.is_empty() }

pub fn Round.has_more_to_come(self) -> Bool { @is_clock_running() and not @replans.is_empty() }

pub fn Round.is_open(self) -> Bool { @filler is none and not @is_on_standby() }

// Whether solving this problem could still count, in any of its plans. She may miss and meet it
// again.
pub fn Round.could_credit(self, problem: Problem) -> Bool {
  @filler is none and not @is_hinted and @dealt_plans().has(problem)
}

pub fn Round.is_hint_showing(self) -> Bool { @is_hinted and not @is_hint_put_away }

// A hint stops the clock, so that nobody has to work at a speed that they can't.
pub fn Round.is_clock_running(self) -> Bool {
  @on_air is not none and @filler is none and not @is_hint_showing()
}

// What the studio clock reads while she works.
pub fn Round.clock(self) -> Int { @on_air?.clock else @problem.opens_at() }

pub fn Round.seconds_left(self) -> Int? { @problem.slot_starts_at() - (try @on_air).clock }

pub fn Round.is_timed_out(self) -> Bool { @seconds_left() == 0 }

// The plan before the latest overrun, until she has had time to take that in.
fn Round.plan_just_replaced(self) -> Problem? {
  now = try @on_air
  if @is_clock_running() and now.clock < now.replanned_at + reaction_time {
    now.old_plan
  } else {
    none
  }
}

// Whether the plan changed just as she gave an answer that would have fitted. It goes unmarked.
pub fn Round.is_overtaken(self, answer: Answer) -> Bool {
  spec was_just_right =
    @on_air is some(air) and air.old_plan.accepts(answer) and air.clock - air.replanned_at < 3

  // It's no second try at an answer that was always wrong, or that came long after the change.
  claim if result { was_just_right }
  claim if was_just_right and @is_clock_running() { result or @problem.accepts(answer) }

  @plan_just_replaced() is some(plan) and plan.accepts(answer) and not @problem.accepts(answer)
}

// Returns the mark if this is the move that ends the round.
pub fn Round.make(edit self, move: Move) -> Mark? {
  claim if old @filler is not none { result is none and identical(self, old self) }
  claim if old @is_hinted { @is_hinted }
  claim if old @is_hint_showing() { @is_hint_showing() }
  claim if old @is_open() and move is :ask_for_hint { @is_hinted and not @is_clock_running() }
  claim if result is some(mark) {
    mark.is_hinted == old @is_hinted
      and @filler is some(filler)
      and mark.lateness == @order_played().lateness(filler)
  }

  // No move changes the figures that it would come back with.
  claim keeps_its_figures(old self, self)

  // Any answer that fits the problem in front of her is accepted.
  claim if old @is_open() and move is :answer(answer) and (old @problem).accepts(answer) {
    result is some(mark) and mark.fits()
  }

  // Fit or miss, what's marked is the answer that she gave, to the problem that she gave it for.
  // One that can't be played, or that was overtaken, changes nothing.
  claim if move is :answer(given) {
    played = (old @problem).fill(given)
    if old @is_open() and played is not none and not (old self).is_overtaken(given) {
      result is not none and identical(self, Round {
        ..old self,
        filler: played,
        changes: given.changes(),
        overtaken_plan: @overtaken_plan,
      })
    } else {
      result is none and identical(self, old self)
    }
  }

  // Nobody replans in three seconds. Until those have passed on a running clock, a miss is blamed
  // on just the slips that it would have been without the overrun. A fit is never blamed on any.
  claim if move is :answer(given) and result is some(mark) and @filler is some(played) {
    replaced = if old @is_clock_running()
        and old @on_air is some(air)
        and air.clock - air.replanned_at < 3 {
      some(air.old_plan)
    } else {
      none
    }

    if mark.fits() {
      @overtaken_plan is none and mark.slips.is_empty()
    } else {
      plan = (replaced else old @problem).changed(given.changes())
      @overtaken_plan == replaced
        and mark.slips == (diagnosis.diagnose(plan, plan.lateness(played))?.slips else [])
    }
  }

  // The mark that's returned is the round's own, and no round ends without it.
  claim if old @filler is none { result == @mark() }

  // The clock never goes back. A tick moves it only while it's running, and then takes it to the
  // time that's named, or to the next announcement or the guest's last word if that comes first.
  claim @clock() >= old @clock()
  claim if move is :tick(time) {
    next_event = old @problem.slot_starts_at() - (if old @has_more_to_come() { 5 } else { 0 })
    if old @is_clock_running() {
      @clock() == max(old @clock(), min(time, next_event))
    } else {
      identical(self, old self)
    }
  }

  // Time runs out just when the guest has finished, with no overrun still to come. Then the whole
  // gap is dead air, or a rescue is chopped as it stood, and no slip is blamed. Nothing else but
  // her answer ends a round.
  spec runs_out = old @is_clock_running()
    and not old @has_more_to_come()
    and move is :tick(time)
    and time >= old @problem.slot_starts_at()
  claim if runs_out {
    result is some(mark)
      and mark.is_timed_out
      and mark.lateness == -old @problem.gap
      and @order_played() == old @problem
      and (if @problem.question == :rescue { mark.lateness > 0 } else { mark.lateness < -2 })
      and mark.slips.is_empty()
  } else if result is some(mark) {
    move is :answer(_) and not mark.is_timed_out
  }

  // Going live gives her the full notice, and each later overrun leaves her 35 seconds or more.
  claim if old @is_on_standby() and old @filler is none and move is :go_live {
    @problem == old @replans[0] and @is_open() and @seconds_left() == old @notice
  } else if @problem != old @problem {
    @problem == old @replans[0] and @is_open() and @seconds_left() is some(left) and left >= 35
  }

  // Overruns come one at a time, each later one five seconds before the guest would have finished.
  // Apart from going live, only a tick can bring one, or move the clock.
  claim if old @is_on_standby() and old @filler is none and move is :go_live {
    @replans == (old @replans)[1..]
  } else if move is :tick(_) and @problem != old @problem {
    @replans == (old @replans)[1..] and @clock() == old @problem.slot_starts_at() - 5
  } else {
    @problem == old @problem
      and @replans == old @replans
      and (move is :tick(_) or @clock() == old @clock())
  }

  // Her three seconds to notice a change count from when it's announced.
  claim if @problem != old @problem {
    @on_air is some(air) and air.old_plan == old @problem and air.replanned_at == air.clock
  }

  if @filler is not none { return none }
  match move {
    :ask_for_hint if @is_open() => {
      @is_hinted = true
      @is_hint_put_away = false
    }
    :answer(answer) if @is_open() and not @is_overtaken(answer) => @play(answer)
    :go_live if @is_on_standby() => @replan(@replans[0].slot_starts_at() - @notice)
    :tick(clock) if @is_clock_running() => @run_clock_to(clock)
    else => {}
  }

  @mark()
}

fn Round.play(edit self, answer: Answer) {
  proved require @is_open()

  filler = @problem.fill(answer) else return
  @overtaken_plan = if @problem.accepts(answer) { none } else { @plan_just_replaced() }
  @filler = filler
  @changes = answer.changes()
}

fn Round.replan(edit self, clock: Int) {
  proved require @replans.size > 0 and is_on_schedule(@replans[0], @replans[1..], clock, @filler)

  if @on_air is none { @standby_plans = @dealt_plans() }
  old_plan = replace(edit @problem, @replans.remove(0))
  @on_air = Live { clock, replanned_at: clock, old_plan }
}

// The clock never goes back, and however far it jumps, it stops at the next thing that happens.
fn Round.run_clock_to(edit self, clock: Int) {
  proved require @is_clock_running()

  guest_ends_at = @problem.slot_starts_at()
  if not @replans.is_empty() and clock >= guest_ends_at - warning {
    return @replan(guest_ends_at - warning)
  }

  if edit @on_air is some(now) { now.clock = max(now.clock, min(clock, guest_ends_at)) }
  if clock >= guest_ends_at { @filler = @problem.fill(:silence) }
}

// What's charted and marked: the current plan, with any changes that she answered with.
pub fn Round.order_played(self) -> Problem { @problem.changed(@changes) }

// The plan in which her slip is looked for, with those same changes.
pub fn Round.plan_she_used(self) -> Problem { (@overtaken_plan else @problem).changed(@changes) }

// How many seconds after the hour her show ended, once she has answered.
pub fn Round.lateness(self) -> Int? { @order_played().lateness(try @filler) }

// How she probably came to miss, which decides the slips in her mark. To show it, ask for
// `Drill.lesson`.
pub fn Round.theory(self) -> Theory? {
  // The working that she's shown comes to her answer, or to a breath more.
  claim if result is some(theory) {
    plan = @plan_she_used()
    @filler is some(played) and 0 <= working.lateness(plan, theory) - plan.lateness(played) <= 2
  }

  if @is_timed_out() { return none }

  plan = @plan_she_used()
  diagnosis.diagnose(plan, plan.lateness(try @filler))
}

pub fn Round.mark(self) -> Mark? {
  claim (result is none) == (@filler is none)

  // The slips that she'll practice are the ones that are explained to her, and she gets no credit
  // for avoiding one that the problem gave no chance to make.
  claim if result is some(mark) and not mark.is_timed_out {
    mark.slips == (@theory()?.slips else []) and every slip: Slip {
      mark.traps.has(slip)
        == diagnosis.traps(if slip == :backward { @problem } else { @order_played() }).has(slip)
    }
  }

  lateness = try @lateness()
  if @is_timed_out() {
    return Mark { lateness, is_hinted: @is_hinted, is_timed_out: true }
  }

  slips = @theory()?.slips else []
  Mark { lateness, is_hinted: @is_hinted, slips, traps: @traps() }
}

// An order that fits is no longer too long, so the chance of a backward gap came before her
// changes.
fn Round.traps(self) -> List<Slip> {
  diagnosis.traps(@order_played()).filter(slip => slip != :backward)
    + diagnosis.traps(@problem).filter(slip => slip == :backward)
}
