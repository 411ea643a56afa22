import ./samples { afternoon_rescue, breakfast_rescue, overrunning_guest, when_to_start }
import ./diagnosis
import ./problem { Answer, Changes }
import ./timing { hour }
import ./habits

fn Drill.solve(edit self) {
  @make(:answer(@round.problem.solution()))
  @deal_next(Random.below(1_000_000))
}

fn after_forgetting_the_ident(rung: Rung = 0) -> Drill {
  var drill = Drill(Round(when_to_start()), rung)
  drill.make(:answer(:time(56 * 60 + 25)))
  drill.deal_next(7)
  drill
}

test "three unaided fits raise her a level, and ask each kind of question" {
  var drill = opening(5)
  for question in [Question.start, :talk, :pick] {
    expect drill.level() == :overnights and drill.round.problem.question == question
    drill.solve()
  }

  expect drill.level() == :weekends
}

test "no number of hinted fits raises her level" {
  var drill = Drill(Round(when_to_start()), rung: 2)
  for _ in 0..9 {
    drill.make(:ask_for_hint)
    drill.solve()
  }

  expect drill.rung == 2
}

test "a miss costs a rung, but not a level" {
  expect after_forgetting_the_ident(rung: 4).rung == 3
  expect after_forgetting_the_ident(rung: 3).rung == 3
}

test "a problem is marked only once, so she can't copy the answer back in" {
  var drill = Drill(Round(when_to_start()))
  drill.make(:answer(:time(56 * 60)))
  drill.make(:answer(when_to_start().solution()))
  expect drill.rung == 0 and drill.shift.map(mark => mark.lateness) == [-17]
}

test "a slip is practiced until she has solved two like it unaided" {
  var drill = after_forgetting_the_ident()
  expect drill.round.focus == :ident and drill.round.problem.question == :start
  drill.make(:ask_for_hint)
  drill.solve()
  expect drill.practice == [:ident, :ident]
  drill.solve()
  expect drill.round.focus == :ident
  drill.solve()
  expect drill.round.focus is none
}

test "whichever slip she makes, the next two problems set its trap" (rung: Rung) {
  for slip in Slip.all {
    // Only a rescue has a backward gap, and there's none below level three.
    if slip == :backward and rung < 6 { continue }

    question = if slip == :backward { Question.rescue } else { Question.talk }
    plans = dealer.deal(Order { level: :overnights, question, focus: slip }, 1)
    problem = plans[plans.size - 1]
    cost = diagnosis.cost(problem, slip) else panic("it was dealt with that trap")
    var drill = Drill(Round(problem), rung)
    drill.make(:answer(:time(problem.gap + cost)))
    drill.deal_next(Random.below(1_000_000))
    for _ in 0..2 {
      drill.make(:go_live)
      if slip == :backward { drill.hear_the_guest_out() }
      expect diagnosis.traps(drill.round.problem).has(slip)
      drill.solve()
    }
  }
}

test "the latest slip is practiced first, and repeating one doesn't pile up cases" {
  mark = Mark { lateness: 40, is_hinted: false, slips: [:hundred], traps: [] }
  expect practice_after([:ident, :hundred], :ident, mark) == [:hundred, :hundred, :ident]
}

test "a stale plan brings two more guests who overrun" {
  var drill = Drill(overrunning_guest(1), rung: 6)
  drill.make(:go_live)
  drill.make(:tick(54 * 60 + 30))
  drill.make(:answer(:time(163)))
  drill.deal_next(1)
  for is_hinted in [true, false, false] {
    expect drill.round.is_on_standby()
    drill.make(:go_live)
    if is_hinted { drill.make(:ask_for_hint) }
    drill.solve()
  }

  expect drill.practice.is_empty()
}

test "a shift has ten problems, and twenty more are remembered" {
  var drill = opening(5)
  for _ in 0..33 {
    drill.make(:go_live)
    drill.solve()
  }

  expect (drill.earlier.size, drill.problem_number(), drill.rung) == (20, 4, 15)
}

test "a shift can end early, but not in the middle of a problem" {
  var drill = opening(5)
  drill.end_shift()
  expect not drill.is_shift_over
  drill.make(:answer(drill.round.problem.solution()))
  drill.end_shift()
  expect drill.is_shift_over
  drill.deal_next(1)
  expect (drill.is_shift_over, drill.earlier.size, drill.problem_number()) == (false, 1, 1)
}

test "she has less time to replan at each level" {
  for (level, seconds) in [(Level.afternoons, 75), (Level.drivetime, 45), (Level.breakfast, 14)] {
    var round = deal_round(Order { level, question: each(Question.talk, Question.rescue) }, 1)
    _ = round.make(:go_live)
    expect round.seconds_left() == seconds
  }
}

test "a drill can be saved and loaded at any second of a live round" (rung: Rung, seed: Int) {
  var drill = Drill(Round(when_to_start()), rung)
  drill.make(:answer(drill.round.problem.solution()))
  drill.deal_next(seed)
  expect json.try_decode<Drill>(json.encode(drill)) == drill
  drill.make(:go_live)
  while drill.round.is_clock_running() {
    drill.make(:tick(drill.round.clock() + 1))
    expect json.try_decode<Drill>(json.encode(drill)) == drill
  }
}

fn mark_for(take round: Round, answer: Answer) -> Mark? { round.make(:answer(answer)) }

// Tries every answer, at each second until she has had time to take in the overrun that just came.
fn check_blame_after_overrun(take round: Round, old_plan: Problem) {
  answers: List<Answer> = if old_plan.question == :pick {
    List.filled_by(old_plan.crate.size, position => Answer.song(position))
  } else {
    List.filled_by(old_plan.gap + 130, length => Answer.time(length))
  }

  for delay in 0..=3 {
    for answer in answers {
      before = mark_for(Round(old_plan), answer) else panic("it can be played")
      after = mark_for(Round(round.problem), answer) else panic("it can be played")
      if delay == 3 or after.fits() {
        expect mark_for(round, answer) == after
      } else if before.fits() {
        expect mark_for(round, answer) is none
      } else {
        expect mark_for(round, answer) == Mark { ..after, slips: before.slips }
      }
    }

    _ = round.make(:tick(round.clock() + 1))
  }
}

test "for three seconds, an overrun changes how a miss is marked, but not what it's blamed on" {
  set_time_limit(120s)
  level = each(Level.afternoons, Level.drivetime, Level.breakfast)
  var round = deal_round(Order { level, question: each(Question.talk, Question.pick) }, each(0..4))
  while not round.replans.is_empty() {
    old_plan = copy round.problem
    _ = round.make(if round.is_on_standby() { :go_live } else { :tick(round.clock() + 9) })
    check_blame_after_overrun(round, old_plan)
  }
}

fn Drill.hear_the_guest_out(edit self) {
  @make(:go_live)
  for _ in 0..2 { @make(:tick(@round.clock() + 9)) }
}

// A rescue that's the first of two practice cases, once she has fitted it in this way.
fn practiced(round: Round, changes: Changes, link: Int) -> Drill {
  slip = round.focus else panic("it's a practice case")
  var drill = Drill { round, rung: 7, practice: [slip, slip] }
  drill.hear_the_guest_out()
  drill.make(:answer(:rescue(changes, link)))
  expect drill.rung == 8
  drill
}

test "dropping the trail is no practice at remembering it, or its crossfade" {
  slip = each(Slip.trail, Slip.fade_added, Slip.fade_ignored)
  dropped = practiced(afternoon_rescue(slip), Changes { drops_trail: true }, 9)
  expect dropped.practice == [slip, slip] and not dropped.shift[0].traps.has(slip)
  swapped = practiced(afternoon_rescue(slip), Changes { spare: 0 }, 47)
  expect swapped.practice == [slip] and swapped.shift[0].traps.has(slip)
}

test "dropping the trail is still practice at whatever is left" {
  slip =
    each(Slip.hundred, Slip.carry, Slip.ident, Slip.fade_added, Slip.fade_ignored, Slip.overrun)
  drill = practiced(breakfast_rescue(slip), Changes { drops_trail: true, spare: 0 }, 40)
  expect drill.practice == [slip] and drill.shift[0].traps.has(slip)
}

// The questions that she's asked as she solves this many problems.
fn Drill.solve_many(edit self, count: Int) -> Text {
  var asked = List<Text>()
  for _ in 0..count {
    asked.push(@round.problem.question.name)
    @hear_the_guest_out()
    @solve()
  }

  asked.join(" ")
}

test "a new presenter meets the rescue at level three, between the talk and the song" {
  var drill = opening(5)
  expect drill.solve_many(10) == "start talk pick start talk pick start talk rescue pick"
}

test "the talk question that takes her to level three had no guest, so no rescue follows it" {
  var drill = Drill(Round(when_to_start()), rung: 4)
  expect drill.solve_many(6) == "start talk pick start talk rescue"
}

test "no rescue is dealt below level three, even after a guest" {
  var drill = Drill(afternoon_rescue(), rung: 4)
  drill.make(:go_live)
  drill.make(:tick(hour))
  drill.deal_next(1)
  expect drill.round.problem.question == :pick

  drill = Drill(overrunning_guest(1), rung: 3)
  expect drill.solve_many(2) == "talk pick"
}

test "a miss with a guest brings the same kind of question again" {
  round = if each(false, true) { afternoon_rescue() } else { overrunning_guest(1) }
  var drill = Drill(round, rung: 7)
  drill.make(:go_live)
  drill.make(:tick(hour))
  drill.deal_next(1)
  expect drill.round.problem.question == round.problem.question
}

test "a rescue can be saved and loaded, open or marked" (changes: Changes, seed: Int) {
  var drill = Drill(deal_round(Order { level: :breakfast, question: :rescue }, seed), rung: 13)
  for move in [Move.go_live, :tick(hour), :answer(:rescue(changes, 0)), :tick(hour)] {
    drill.make(move)
    expect json.try_decode<Drill>(json.encode(drill)) == drill
  }

  expect drill.shift.size == 1
}

test "a backward gap brings two more rescues, and fades as she solves them" {
  var drill = Drill(afternoon_rescue(), rung: 7)
  drill.hear_the_guest_out()
  drill.make(:answer(:rescue(Changes {}, 17)))
  drill.deal_next(1)
  expect drill.solve_many(3) == "rescue rescue pick" and drill.practice.is_empty()
  expect habits.tally(drill.shift)[0]
    == habits.Habit { slip: :backward, outcomes: [:slipped, :cleared, :cleared] }
}

test "a case of the backward gap is a rescue, even out of turn" {
  var drill = Drill {
    round: Round(when_to_start(), :ident),
    rung: 7,
    practice: [:ident, :backward],
  }

  expect drill.solve_many(3) == "start rescue pick"
}

test "a round comes back as it was dealt, even from an old save that was on air" (seed: Int) {
  order = Order {
    level: each(Level.weekends, Level.afternoons, Level.drivetime, Level.breakfast),
    question: each(Question.talk, Question.pick, Question.rescue),
    focus: :overrun,
  }

  dealt = deal_round(order, seed)
  var round = copy dealt
  for move in [Move.go_live, :tick(hour), :tick(hour)] {
    _ = round.make(move)
    old_save = json.encode(round).replace(`"standby_plans"`, `"unknown"`)
    loaded = json.try_decode<Round>(old_save) else panic("an old save opens")
    expect loaded.standby_plans.is_empty() and loaded.again() == round.again()
    expect round.again() == Round(dealt.problem, replans: dealt.replans, notice: dealt.notice)
  }
}

// She closes the page after each answer.
fn Drill.play(edit self, misses: Bool) {
  @hear_the_guest_out()
  if misses {
    @make(if @round.problem.has_guest() { :tick(hour) } else { :answer(:silence) })
  } else {
    @make(:answer(@round.problem.solution()))
  }

  self = json.try_decode<Drill>(json.encode(self)) else panic("it can be loaded")
}

// Plays nine problems, missing those with these numbers, and checks which one comes tenth.
fn Drill.expect_tenth(edit self, misses: [Int], repeated: Int?, seed: Int) {
  var dealt = List<Round>()
  for number in 1..=9 {
    expect @problem_number() == number and @repeated_number() is none
    dealt.push(Round(@round.problem, replans: @round.replans, notice: @round.notice))
    @play(misses.has(number))
    @deal_next(seed +% number)
  }

  expect @problem_number() == 10 and @repeated_number() == repeated
  if repeated is some(number) {
    expect @round == dealt[number - 1]
  } else {
    expect dealt.all(round => round.problem != @round.problem)
  }
}

test "the earliest miss comes back, unless it's the ninth" {
  cases: List<(List<Int>, Int?)> = [([3, 6], 3), ([8], 8), ([9], none), ([], none)]
  (misses, repeated) = cases[each(0..4)]
  var drill = opening(5)
  drill.expect_tenth(misses, repeated, seed: 100)
}

test "each shift closes with its own earliest miss" (rung: Rung, shifts: [[Rung; 3]; 2]) {
  set_time_limit(120s)
  var drill = Drill(Round(when_to_start()), rung)
  for shift, drawn in shifts {
    misses = drawn.map(number => Int(number))
    drill.expect_tenth(misses, misses.filter(number => 1 <= number <= 8).min(), 100 * shift)
    drill.play(misses.has(10))
    expect drill.shift.map(mark => mark.fits()) == List.filled_by(10, i => not misses.has(i + 1))
    drill.deal_next(shift)
  }
}

test "ending the shift after the ninth brings nothing back" {
  var drill = after_forgetting_the_ident()
  _ = drill.solve_many(7)
  drill.play(misses: false)
  drill.end_shift()
  drill.deal_next(1)
  drill.expect_tenth([], none, seed: 100)
}
