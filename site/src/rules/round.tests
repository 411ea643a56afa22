import ./samples { afternoon_rescue, breakfast_rescue, overrunning_guest }

fn gone_live(overruns: Int) -> Round {
  var round = overrunning_guest(overruns)
  _ = round.make(:go_live)
  round
}

fn at(minutes: Int, seconds: Int) -> Move { :tick(minutes * 60 + seconds) }

test "on standby, nothing happens until she goes live" {
  var round = overrunning_guest(1)
  expect round.make(each(Move.answer(:time(163)), Move.ask_for_hint, at(59, 0))) is none
  expect round == overrunning_guest(1)
}

test "going live brings one overrun, however often it's pressed" {
  var round = gone_live(2)
  _ = round.make(:go_live)
  expect round.problem.gap == 138 and round.seconds_left() == 20
}

test "the clock never goes back" {
  var round = gone_live(1)
  _ = round.make(at(54, 39))
  _ = round.make(at(54, 25))
  expect round.seconds_left() == 1
  expect round.make(:answer(:time(138)))?.fits() == true
}

test "when time runs out the whole gap is dead air, and no slip is blamed" {
  var round = gone_live(1)
  expect round.make(each(at(54, 40), at(90, 0)))
    == Mark { lateness: -138, is_hinted: false, is_timed_out: true }
}

test "a second overrun comes five seconds before the guest would have finished" {
  var round = gone_live(2)
  _ = round.make(at(54, 34))
  expect round.problem.gap == 138
  _ = round.make(each(at(54, 35), at(90, 0)))
  expect round.problem.gap == 105 and round.seconds_left() == 38
}

test "an answer to the old plan is handed back for three seconds, and is then a slip" {
  var round = gone_live(2)
  _ = round.make(at(54, 35))
  _ = round.make(at(54, 37))
  expect round.make(:answer(:time(138))) is none
  _ = round.make(at(54, 38))
  expect round.make(:answer(:time(138)))?.slips == some([Slip.overrun])
}

test "a hint stops the clock" {
  var round = gone_live(2)
  _ = round.make(:ask_for_hint)
  expect round.make(at(59, 0)) is none and round.seconds_left() == 20
}

fn rescue_after(seconds: Int) -> Round {
  var round = afternoon_rescue()
  _ = round.make(:go_live)
  _ = round.make(:tick(round.clock() + seconds))
  round
}

test "a rescue is marked and diagnosed on the order that she chose" {
  var round = rescue_after(5)
  mark = round.make(:answer(:rescue(Changes { spare: 0 }, 59))) else panic("it's marked")
  expect mark.lateness == 12 and mark.slips == [:ident]
}

test "the three-second rule takes her changes and her link together" {
  var round = rescue_after(1)
  expect round.make(:answer(:rescue(Changes { spare: 0 }, 102))) is none
  expect round.make(:answer(:rescue(Changes {}, 38))) is none
  expect round == rescue_after(1)

  // With the swap, the old plan left 1:42, and the new one leaves 0:47.
  cases: List<(Int, Int, List<Slip>)> = [(114, 67, [:ident]), (107, 60, []), (47, 0, [])]
  (link, lateness, slips) = cases[each(0..3)]
  mark = round.make(:answer(:rescue(Changes { spare: 0 }, link))) else panic("it's marked")
  expect mark.lateness == lateness and mark.slips == slips
}

test "when time runs out on a rescue it's chopped, and no slip is blamed" {
  expect rescue_after(75).mark() == Mark { lateness: 17, is_hinted: false, is_timed_out: true }
}

test "however far a round has got, it comes back as it was on standby" {
  dealt = each(overrunning_guest(0), overrunning_guest(2), afternoon_rescue(), breakfast_rescue())
  var round = copy dealt
  for move in [Move.go_live, at(59, 0), :answer(:rescue(Changes { spare: 0 }, 5)), at(59, 0)] {
    _ = round.make(move)
    expect round.again() == dealt
  }
}

test "a practice case comes back as an ordinary problem" {
  expect afternoon_rescue(:trail).again() == afternoon_rescue()
}

test "a hint comes back with its problem, but stops the clock only if she asks again" {
  var first = gone_live(2)
  _ = first.make(:ask_for_hint)
  var round = first.again()
  _ = round.make(:go_live)
  _ = round.make(at(54, 35))
  expect round.problem.gap == 105 and round.is_clock_running() and not round.is_hint_showing()

  if each(false, true) {
    _ = round.make(:ask_for_hint)
    expect round.is_hint_showing() and not round.is_clock_running()
  }

  expect round.make(:answer(:time(105)))?.is_hinted == true
}
