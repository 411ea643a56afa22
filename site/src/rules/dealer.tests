import ./pencil { usual_ways_to_make, ways_to_make }
import ./problem { Changes }
import ./round { Round }
import ./slips { Theory }
import ./playout

// Calls `check` with every plan of a few deals for each level, question and focus, and with
// whether that plan is its deal's last.
fn for_every_order(check: fn(Order, Problem, Bool)) {
  focuses: List<Slip?> = [none] + Slip.all.map(slip => some(slip))
  var seed = 0
  for level in Level.all {
    for question in Question.all {
      for focus in focuses {
        order = Order { level, question, focus }
        for _ in 0..8 {
          seed += 1
          plans = deal(order, seed)
          for position, plan in plans { check(order, plan, position == plans.size - 1) }
        }
      }
    }
  }
}

test "a problem is what was ordered, and the correct working solves it" {
  for_every_order((order, problem, _) => {
    expect problem.question == order.question
    expect 40 * 60 <= problem.opens_at() < 58 * 60
    expect working.lateness(problem, Theory {}) == 0
  })
}

test "a practice problem sets the trap, and its crate has the bait" {
  for_every_order((order, problem, is_final) => {
    slip = order.focus else return
    if not is_final or (slip == :overrun and order.question == :start) { return }
    if slip == :backward and order.question != :rescue { return }
    expect diagnosis.traps(problem).has(slip)
    if problem.question == :pick {
      blamed = problem.crate.filter_map(song => diagnosis.diagnose(problem, problem.lateness(song)))
      expect blamed.any(theory => theory.slips == [slip])
    }
  })
}

// Whether there's a song for a gap that looks this much too long, and it gets the right verdict.
fn has_song_for_hundred(problem: Problem, lateness: Int) -> Bool {
  song =
    problem.crate.first_where(it => 0 <= lateness - problem.lateness(it) <= 2) else return false
  lateness == 0
    or diagnosis.diagnose(problem, problem.lateness(song))?.slips == some([Slip.hundred])
}

test "a case of the 100-second minute has a song for the slip on every line, and on just one" {
  level = Level.all[each(0..5)]
  for seed in 0..300 {
    plans = deal(Order { level, question: :pick, focus: :hundred }, seed)
    final = plans[plans.size - 1]
    expect final.crate.size == 6 and Set.of(final.crate.map(song => song.length)).size == 6
    expect plans.all(plan => final.crate.any(song => 0 <= plan.gap - song.length <= 2))

    calculator = pencil.Pencil { slips: [:hundred], lines: [1, 2, 3, 4] }
    expect has_song_for_hundred(final, calculator.lateness(final))
    misses = [1, 2, 3, 4].map(line => pencil.Pencil { ..calculator, lines: [line] }.lateness(final))
    expect misses.any(lateness => lateness != 0 and has_song_for_hundred(final, lateness))
  }
}

test "no slip is mistaken for another" {
  for_every_order((_, problem, _) => {
    for slip in Slip.all {
      for theory in diagnosis.usual_theories(slip) {
        lateness = working.lateness(problem, theory)
        if lateness == 0 { continue }

        // Three minutes of 100 seconds give the very same answer as two that go uncarried.
        is_tie = lateness == 120 and working.lateness(problem, Theory { slips: [:hundred] }) == 120
        expected = if is_tie { Slip.hundred } else { slip }
        expect diagnosis.diagnose(problem, lateness)?.slips == some([expected])
      }
    }
  })
}

// Each miss that one slip usually causes, with the slips in README.md's order.
fn single_slips(problem: Problem) -> List<(Slip, Int)> {
  misses =
    Slip.all.flat_map(slip => usual_ways_to_make([slip]).map(way => (slip, way.lateness(problem))))
  misses.filter(((_, lateness)) => lateness != 0)
}

// How late she is if she counts only the music, on a question where that miss is blamed on it.
fn music_alone(problem: Problem) -> Int? {
  if problem.question is :pick | :rescue { return none }
  lateness = pencil.Pencil { slips: [:ident, :trail] }.lateness(problem)
  ways = Slip.all.flat_map(slip => ways_to_make([slip]))
  if lateness == 0 or ways.any(way => way.lateness(problem) == lateness) { none } else { lateness }
}

test "counting only the music is named, unless one slip gives the very same answer" {
  level = each(Level.weekends, Level.afternoons, Level.drivetime, Level.breakfast)
  question = each(Question.start, Question.talk)
  var named = 0
  for seed in 0..100 {
    for problem in deal(Order { level, question, focus: :trail }, seed) {
      lateness = music_alone(problem) else continue
      expect diagnosis.diagnose(problem, lateness)?.slips == some([Slip.ident, Slip.trail])
      named += 1
    }
  }

  expect named > 50
}

test "a slip that's made with a pencil is named, even if she leaves a breath" {
  set_time_limit(120s)
  var named = Set<Slip>()
  for_every_order((_, problem, _) => {
    misses = single_slips(problem)
    expect diagnosis.traps(problem) == Slip.all.filter(slip => misses.any(miss => miss.0 == slip))
    music = music_alone(problem)
    for (slip, lateness) in misses {
      is_tie = slip == :carry and misses.has((Slip.hundred, lateness))
      expected = if is_tie { Slip.hundred } else { slip }
      for breath in 0..=2 {
        given = lateness - breath
        blamed: List<Slip> = if given == music { [:ident, :trail] } else { [expected] }
        expect diagnosis.diagnose(problem, given)?.slips == some(blamed)
      }

      named.add(expected)
    }
  })

  expect named.size == 8
}

test "a slip is named at whichever of its chances she makes it" {
  set_time_limit(120s)
  for_every_order((_, problem, _) => {
    misses =
      Slip.all.flat_map(slip => ways_to_make([slip]).map(way => (slip, way.lateness(problem))))
    music = music_alone(problem)
    for (_, lateness) in Set.of(misses) {
      if lateness == 0 { continue }
      for breath in 0..=2 {
        // Nobody could tell apart two slips that give the same answer, so either will do.
        given = lateness - breath
        culprits = misses.filter(miss => 0 <= miss.1 - given <= 2).map(miss => miss.0)
        blamed = diagnosis.diagnose(problem, given)?.slips else []
        if given == music {
          expect blamed == [:ident, :trail]
        } else {
          expect blamed.size == 1 and culprits.has(blamed[0])
        }
      }
    }
  })
}

test "two slips that are made with a pencil are blamed on slips that give that answer" {
  set_time_limit(120s)
  first = Slip.all[each(0..7)]
  for_every_order((_, problem, _) => {
    for second in Slip.all[Int(first) + 1..] {
      if (first, second) is (:hundred, :carry) | (:fade_added, :fade_ignored) { continue }
      for lateness in Set.of(ways_to_make([first, second]).map(way => way.lateness(problem))) {
        // The two may cancel out.
        if -2 <= lateness <= 0 { continue }

        // A link of 0:00 is never a backward gap, and one below that can't be typed.
        if second == :backward and problem.gap + lateness <= 0 { continue }

        blamed = diagnosis.diagnose(problem, lateness)?.slips else []
        expect not blamed.is_empty()
        breath = if blamed.size == 1 { 2 } else { 0 }
        expect ways_to_make(blamed).any(way => 0 <= way.lateness(problem) - lateness <= breath)
      }
    }
  })
}

test "no song appears twice, and a crate has six of different lengths" {
  for_every_order((_, problem, _) => {
    songs = (problem.before + problem.after + problem.crate).filter(item => item.kind == :song)
    expect Set.of(songs.map(song => song.title)).size == songs.size
    if problem.question == :pick {
      expect Set.of(problem.crate.map(song => song.length)).size == 6
    }
  })
}

fn sample(focus: Slip?) -> List<Problem> {
  List.filled_by(100, seed => deal(Order { level: :weekends, question: :talk, focus }, seed)[0])
}

test "practice at borrowing has more minutes to borrow" {
  expect sample(:hundred).sum(minutes_crossed) > sample(none).sum(minutes_crossed) + 80
}

test "some crates have more than one song that fits" {
  problems =
    List.filled_by(50, seed => deal(Order { level: :overnights, question: :pick }, seed)[0])
  expect problems.any(problem => [0, 1, 2, 3, 4, 5].count(at => problem.accepts(:song(at))) > 1)
}

test "any seed deals a problem that can be solved" (order: Order, seed: Int) {
  for plan in deal(order, seed) { expect plan.accepts(plan.solution()) }
}

test "guests overrun from the third level, and twice at the fifth" {
  question = each(Question.talk, Question.pick)
  expect Level.all.map(level => deal(Order { level, question }, 3).size - 1) == [0, 0, 1, 1, 2]
}

test "an overrun changes nothing but the gap" (seed: Int) {
  plans = deal(Order { level: :breakfast, question: :pick }, seed)
  for position, plan in plans {
    expect plan.before.size == position + 1 and plan.opens_at() == plans[0].opens_at()
    expect plan.after == plans[0].after and plan.crate == plans[0].crate
  }
}

test "adding just the second of two crossfades isn't called ignoring one" {
  presenter = pencil.Pencil { slips: [:fade_added], crossfades: [2] }
  for seed in 0..20 {
    problem = deal(Order { level: :drivetime, question: :start, focus: :fade_added }, seed)[0]
    expect diagnosis.diagnose(problem, presenter.lateness(problem))?.slips == some(presenter.slips)
  }
}

fn crossfades_in(problem: Problem) -> List<Int> {
  (problem.before + problem.after).map(item => Int(item.crossfade)).filter(length => length > 0)
}

test "a slip at either of two crossfades, or both, is named, even if she leaves a breath" {
  var dealt = Set<(Int, Int)>()
  for_every_order((_, problem, _) => {
    [first, second] = crossfades_in(problem) else return
    dealt.add((first, second))
    for length in [first, second, first + second] {
      for breath in 0..=2 {
        expect diagnosis.diagnose(problem, -length - breath)?.slips == some([Slip.fade_ignored])
        expect diagnosis.diagnose(problem, -2 * length - breath)?.slips == some([Slip.fade_added])
      }
    }
  })

  // Both lengths vary, and only the one between songs is ever long.
  expect Set.of(dealt.map(pair => pair.0)).size >= 3 and Set.of(dealt.map(pair => pair.1)).size >= 3
  expect dealt.all(pair => pair.0 <= 12 and pair.1 <= 6)
}

test "a rescue fits as planned, and then needs something to go" {
  (level, songs) = each((Level.afternoons, 1), (Level.drivetime, 2), (Level.breakfast, 2))
  var saved_by_trail = 0
  for seed in 0..300 {
    plans = deal(Order { level, question: :rescue }, seed)
    final = plans[plans.size - 1]
    expect final.after.map(item => item.kind.name).join(" ")
      == "song ".repeat(songs) + "trail ident"
    expect plans[0].gap >= 10 and final.gap < 0
    expect final.before[1..].all(overrun => overrun.length <= 120)
    expect plans.all(plan => plan.crate == final.crate and plan.opens_at() == final.opens_at())

    links = final.crate.map(spare => final.gap + final.after[songs - 1].length - spare.length)
    expect Set.of(links).size == 3 and links.any(link => link >= 10) and links.any(link => link < 0)
    if final.gap + airtime([final.after[songs]]) >= 0 { saved_by_trail += 1 }
  }

  expect 75 < saved_by_trail < 225
}

test "with nothing changed, a backward gap and a stale plan are named rightly" {
  level = each(Level.afternoons, Level.drivetime, Level.breakfast)
  for seed in 0..200 {
    plans = deal(Order { level, question: :rescue }, seed)
    final = plans[plans.size - 1]
    stale = plans[..plans.size - 1].map(plan => (Int(plan.gap), Slip.overrun))
    for (link, slip) in stale + [(-final.gap, Slip.backward)] {
      for breath in 0..=2 {
        var round = Round(final)
        expect round.make(:answer(:rescue(Changes {}, link - breath)))?.slips == some([slip])
      }
    }
  }
}

// When a rescue ends with no link, by a stopwatch that runs through it from the guest's first word.
fn timed(plan: Problem, changes: Changes) -> Int {
  items = plan.before + plan.after
  var clock = plan.opens_at()
  for position, item in items {
    if item.kind == :trail and changes.drops_trail { continue }
    clock -= item.crossfade
    clock += if position == items.size - 3 and changes.spare is some(spare) {
      plan.crate[spare].length
    } else {
      item.length
    }
  }

  clock
}

test "every way to change a dealt rescue is charted, worked and accepted as a stopwatch says" {
  spares: List<Int?> = [none, 0, 1, 2]
  for_every_order((order, plan, _) => {
    if order.question != :rescue { return }
    for drops_trail in [false, true] {
      for spare in spares {
        changes = Changes { drops_trail, spare }
        room = 3600 - timed(plan, changes)
        expect working.work(plan.changed(changes), Theory {})[3].result.in_seconds() == room
        for link in max(room - 4, 0)..max(room + 3, 3) {
          filler = plan.fill(:rescue(changes, link)) else panic("it can be played")
          expect playout.play(plan.changed(changes), filler).last()?.to == 3600 - room + link
          expect plan.accepts(:rescue(changes, link)) == (room - 2 <= link <= room)
        }
      }
    }
  })
}
