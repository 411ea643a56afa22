// Everything that the drill knows about a presenter, and the only ways in which that can change.
import json { Json }
import ./dealer { Order }
import ./level { Level, Rung, climb, level_at, notice }
import ./old_saves
import ./problem { Problem, Question, judge }
import ./round { Mark, Move, Round, keeps_its_figures }
import ./slips { Slip, Theory }
import ./working

pub const shift_size = 10

// Her habits are judged on this shift, and on this many problems before it.
const memory = 20

// A round that she missed, and its position in the shift.
pub data Missed { number: Int, round: Round }
pub Missed is Json

pub type Drill {
  pub readonly round: Round,
  pub readonly rung: Rung = 0,
  // A slip is here once for each case like it that she still has to solve unaided.
  pub readonly practice: List<Slip> = [],
  pub readonly shift: List<Mark> = [],
  pub readonly earlier: List<Mark> = [],
  pub readonly is_shift_over: Bool = false,
  // Her earliest miss in this shift's first eight problems, which comes back as its tenth.
  pub readonly missed: Missed? = none,
}
  // Whatever methods are added, her rung moves only as an open problem is marked with no hint.
  claim every method {
    if @rung != old @rung {
      (old @round).is_open() and not old @round.is_hinted and @round.filler is not none
    }
  }
  // It rises only for a fit, and only by one. It never falls to a lower level.
  claim every method {
    if @rung > old @rung {
      @rung == old @rung + 1
        and @round.filler is some(filler)
        and -2 <= (old @round.problem).changed(@round.changes).lateness(filler) <= 0
    } else {
      level_at(@rung) == level_at(old @rung)
    }
  }
  // No method forgets a hint before the problem is marked.
  claim every method {
    if old @round.is_hinted and old @round.filler is none { @round.is_hinted }
  }
  // Only the next deal takes away a mark, so she can't change an answer after seeing the working.
  claim every method except [apply, deal_next] {
    if old @round.filler is not none { identical(@round, old @round) }
  }
  // However a problem ends, its mark joins the shift. Only the next shift takes marks away.
  claim every method {
    if old @round.filler is none and @round.mark() is some(shown) {
      @shift == old @shift + [shown]
    } else {
      @shift == old @shift
        or (@shift.is_empty() and (old @is_shift_over or (old @shift).size >= 10))
    }
  }
  // A shift never has more than ten problems, counting one that's still open.
  claim every method {
    if old @problem_number() <= 10 { @problem_number() <= 10 }
  }
  // Her first miss in a shift's first eight problems is kept as it is, until the next shift.
  claim every method {
    if old @round.filler is none and @round.mark() is some(shown) {
      if old @missed is none and not shown.fits() and @shift.size <= 8 {
        @missed == Missed { number: @shift.size, round: @round }
      } else {
        @missed == old @missed
      }
    } else {
      @missed == old @missed or (@missed is none and @shift.is_empty())
    }
  }
  // Until a problem is marked, nothing changes the figures that it would come back with.
  claim every method {
    if old @round.filler is none { keeps_its_figures(old @round, @round) }
  }
  // An unaided miss costs one rung, unless she's on the first of her level.
  claim every method {
    if old @round.filler is none
        and @round.mark() is some(shown)
        and not shown.fits()
        and not shown.is_hinted {
      @rung == old @rung - (if (old @rung) is 0 | 3 | 6 | 9 | 12 { 0 } else { 1 })
    }
  }
  // Each slip that's named has two cases to solve, and one of them is next. Any other slip keeps
  // its cases, until she solves one that was dealt for it, unaided, with its trap left in.
  claim every method {
    if old @round.filler is none and @round.mark() is some(shown) {
      (shown.slips.is_empty() or @practice.first() == shown.slips.first()) and every slip: Slip {
        is_solved = shown.fits()
          and not shown.is_hinted
          and old @round.focus == slip
          and old @practice.first() == slip
          and gives_practice(@round.order_played(), slip)
        if shown.slips.has(slip) {
          @practice.count_of(slip) == 2
        } else {
          @practice.count_of(slip)
            == (old @practice).count_of(slip) - (if is_solved { 1 } else { 0 })
        }
      }
    } else {
      @practice == old @practice
    }
  }

pub Drill is Json

pub fn Drill.new(take round: Round, rung: Rung = 0) -> Drill { Drill { round, rung } }

// Everyone begins with the same gentle kind of problem.
pub fn opening(seed: Int) -> Drill {
  claim result.rung == 0 and result.problem_number() == 1 and result.missed is none

  Drill(deal_round(Order { level: :overnights, question: :start, focus: :ident }, seed))
}

fn deal_round(order: Order, seed: Int) -> Round {
  plans = dealer.deal(order, seed)
  Round(plans[0], focus: order.focus, replans: plans[1..], notice: notice(order.level))
}

pub fn Drill.level(self) -> Level { level_at(@rung) }

// All that the page can ask of a drill.
pub type Change = make(Move) | deal_next(seed: Int) | end_shift

// A problem can be in a shift twice, so it takes its number too to say what's on a screen.
pub data Showing { number: Int, problem: Problem }

pub fn Drill.showing(self) -> Showing {
  Showing { number: @problem_number(), problem: @round.problem }
}

// `shown` is what was on her screen.
pub fn Drill.apply(edit self, change: Change, shown: Showing) {
  // The type's claim that a marked round stays as it is leaves this method out, since it can deal.
  claim if old @round.filler is not none and change is not :deal_next(_) {
    identical(@round, old @round)
  }

  // Another tab may have moved on to a problem that hers hasn't shown yet, or round to this again.
  spec is_current = shown.problem == old @round.problem and shown.number == old @problem_number()
  claim if not is_current { identical(self, old self) }

  // Otherwise her hint is recorded, and her answer is played.
  claim if change is :make(move) and is_current and (old @round).is_open() {
    match move {
      :ask_for_hint => @round.is_hinted
      :answer(given) => (old @round).is_overtaken(given)
        or (@round.filler == shown.problem.fill(given)
          and (@round.filler is none or @round.changes == given.changes()))
      else => true
    }
  }

  if shown != @showing() { return }
  match change {
    :make(move) => @make(move)
    :deal_next(seed) => @deal_next(seed)
    :end_shift => @end_shift()
  }
}

// The type's claims say how a mark changes her rung, her practice and the shift. They can't speak
// of the move that led to it, so these do.
pub fn Drill.make(edit self, move: Move) {
  // She only ever climbs by giving an answer that fits, to a problem that was still open.
  claim if @rung > old @rung {
    old @round.filler is none and move is :answer(answer) and (old @round.problem).accepts(answer)
  }

  // And every unaided answer that fits takes her up a rung, until she's at the top.
  claim if (old @round).is_open() and not old @round.is_hinted and move is :answer(given) {
    if (old @round.problem).accepts(given) { @rung == min(old @rung + 1, 15) }
  }

  // A miss is marked as surely as a fit is, and it's her answer that goes on the chart.
  claim if (old @round).is_open()
      and move is :answer(given)
      and not (old @round).is_overtaken(given) {
    @round.problem == old @round.problem
      and @round.filler == @round.problem.fill(given)
      and (@round.filler is none or @round.changes == given.changes())
  }

  // A move that brings no mark changes nothing but the round.
  claim if old @round.filler is not none or @round.mark() is none {
    identical(self, Drill { ..old self, round: @round })
  }

  mark = @round.make(move) else return
  @rung = climb(@rung, mark.fits(), mark.is_hinted)
  is_practice = @round.focus is some(slip) and gives_practice(@round.order_played(), slip)
  @practice = practice_after(@practice, if is_practice { @round.focus } else { none }, mark)
  @shift.push(mark)

  // The ninth is too fresh: she would remember its answer, and not redo its sums.
  if not mark.fits() and @missed is none and @shift.size < shift_size - 1 {
    @missed = Missed { number: @shift.size, round: @round }
  }
}

// Dropping the trail is no practice at remembering it, or at the crossfade that went with it.
fn gives_practice(played: Problem, slip: Slip) -> Bool {
  match slip {
    :trail => played.after.any(item => item.kind == :trail)
    :fade_added | :fade_ignored => played.after.any(item => item.crossfade > 0)
    else => true
  }
}

// A slip earns two more cases like it, ahead of any others. Only an unaided fit works one off.
fn practice_after(practice: [Slip], focus: Slip?, mark: Mark) -> List<Slip> {
  var queue = mark.slips + mark.slips + practice.filter(slip => not mark.slips.has(slip))
  if mark.fits() and not mark.is_hinted and focus is not none and queue.first() == focus {
    _ = queue.remove(0)
  }

  queue
}

pub type Lesson = slipped(Theory) | unknown_slip | out_of_time

// What's explained to her after a miss. This is the page's only source for why she missed.
pub fn Drill.lesson(self) -> Lesson? {
  spec taught = if result is some(:slipped(theory)) { some(theory) } else { none }

  // Every miss has a lesson, and it's of the kind that its mark calls for.
  claim match @round.mark() {
    none => result is none
    some(mark) if mark.is_timed_out => result is some(:out_of_time)
    some(mark) if not mark.slips.is_empty() => result is some(:slipped(_))
    some(mark) if not mark.fits() => result is some(:unknown_slip)
    some(_) => result is none
  }

  // Only an old save can be taught another theory than its round's. Even then, the working that
  // she's shown comes to her answer, or to a breath more.
  claim if @shift.last() == @round.mark() { taught == @round.theory() }
  claim if taught is some(theory) {
    plan = @round.plan_she_used()
    @round.filler is some(played)
      and 0 <= working.lateness(plan, theory) - plan.lateness(played) <= 2
  }

  lateness = try @round.lateness()
  if @round.is_timed_out() { return :out_of_time }
  if @round.theory() is some(found) {
    return :slipped(old_saves.recover_theory(@round, @shift.last(), found))
  }

  if judge(lateness) is :fits(_) { none } else { :unknown_slip }
}

pub fn Drill.is_shift_full(self) -> Bool { @shift.size >= shift_size }

// The position in the shift of the problem that's showing.
pub fn Drill.problem_number(self) -> Int {
  @shift.size + (if @round.filler is none { 1 } else { 0 })
}

// The position of the earlier problem that's showing again, if one is.
pub fn Drill.repeated_number(self) -> Int? {
  if @problem_number() == shift_size { @missed?.number } else { none }
}

// Whether the problem that she missed follows this one, unless she ends the shift.
pub fn Drill.is_repeat_next(self) -> Bool {
  @missed is not none and @problem_number() == shift_size - 1
}

// Whether solving this problem could still count, now or when it comes back.
pub fn Drill.could_credit(self, problem: Problem) -> Bool {
  if @round.could_credit(problem) { return true }

  missed = @missed else return false
  @problem_number() < shift_size
    and not @is_shift_over
    and missed.round.again().could_credit(problem)
}

pub fn Drill.end_shift(edit self) {
  claim identical(self, Drill { ..old self, is_shift_over: @is_shift_over })

  @is_shift_over = @round.filler is not none
}

fn Drill.start_shift(edit self) {
  proved require @is_shift_over or @is_shift_full()

  // It's the latest twenty problems that are remembered.
  spec all = old @earlier + old @shift
  claim @earlier.size == min(all.size, 20) and @earlier == all[all.size - @earlier.size..]

  remembered = @earlier + @shift
  @earlier = remembered[max(remembered.size - memory, 0)..]
  @shift = []
  @is_shift_over = false
  @missed = none
}

// Deals the next problem once this one is marked, in a new shift if this one has ended.
pub fn Drill.deal_next(edit self, seed: Int) {
  spec is_tenth =
    old @round.filler is not none and (old @shift).size == 9 and not old @is_shift_over
  spec is_new = old @round.filler is not none and not (is_tenth and old @missed is not none)

  claim @rung == old @rung
  claim if old @round.filler is none { identical(self, old self) }
  claim if is_new {
    @round.focus == @practice.first() and @repeated_number() is none
  }

  claim if old @round.filler is not none { @round.filler is none and @round.on_air is none }

  // Nothing comes back from an earlier shift.
  claim if old @round.filler is not none and (old @is_shift_over or (old @shift).size >= 10) {
    @shift.is_empty() and @missed is none
  }

  // The tenth is the problem that she missed, as it was dealt. It's no practice case, and a hint
  // that she had for it still counts.
  claim if is_tenth and old @missed is some(first) {
    @repeated_number() == first.number
      and [@round.problem] + @round.replans == first.round.dealt_plans()
      and @round.notice == first.round.notice
      and @round.focus is none
      and @round.is_hinted == first.round.is_hinted
  }

  // Guests overrun from level three, with 75 seconds' notice, or 45 at level four. At level five,
  // the 14 are nine until she hears of a second overrun, and five more.
  claim if is_new and @round.problem.question != :start {
    match @level().number() {
      5 => @round.replans.size == 2 and @round.notice == 14
      4 => @round.replans.size == 1 and @round.notice == 45
      3 => @round.replans.size == 1 and @round.notice == 75
      else => @round.replans.is_empty() or @round.focus == :overrun
    }
  }

  // From level three, a rescue follows a talk question that had a guest, and comes again until she
  // solves one. Practice at the backward gap is a rescue too. The song question is next.
  claim if is_new and (old @round).mark() is some(shown) {
    last = old @round.problem
    is_due = if shown.fits() {
      last.question == :talk and last.has_guest()
    } else {
      last.question == :rescue
    }

    if (is_due or @round.focus == :backward) and @level().number() >= 3 {
      @round.problem.question == :rescue
    } else if last.question == :rescue {
      @round.problem.question == :pick
    } else {
      @round.problem.question != :rescue
    }
  }

  mark = @round.mark() else return
  if @is_shift_over or @is_shift_full() { @start_shift() }
  @round = @next_round(mark, seed)
}

// What follows the round that got this mark: the one that she missed, or else a new one.
fn Drill.next_round(self, mark: Mark, seed: Int) -> Round {
  if @is_repeat_next() and @missed is some(missed) { return missed.round.again() }

  in_turn = question_in_turn(@round.problem.question, mark.fits(), @round.problem.has_guest())
  focus = @practice.first()
  question = question_to_ask(in_turn, focus, has_rescues: @level().reaches(:afternoons))
  deal_round(Order { level: @level(), question, focus }, seed)
}

// A fit moves on to the next kind of question, and a miss brings the same kind again.
table question_in_turn(asked: Question, fits: Bool, had_guest: Bool) -> Question {
  _       | false | _     => asked
  :start  | true  | _     => :talk
  :talk   | true  | true  => :rescue
  :talk   | true  | false => :pick
  :rescue | true  | _     => :pick
  :pick   | true  | _     => :start
}

// A practice case has to set its trap: only a rescue has a backward gap, and a start has no guest
// to overrun. At a level that has no rescues, the song question stands in for one.
table question_to_ask(in_turn: Question, focus: Slip?, has_rescues: Bool) -> Question {
  _       | some(:backward) | true  => :rescue
  _       | some(:backward) | false => :pick
  :rescue | _               | false => :pick
  :start  | some(:overrun)  | _     => :talk
  _       | _               | _     => in_turn
}
