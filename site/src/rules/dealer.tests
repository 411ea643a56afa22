import ./working { Theory }

// Calls `check` with a few problems for every level, question and focus.
fn for_every_order(check: fn(Order, Problem)) {
  focuses: List<Slip?> = [none] + Slip.all.filter(slip => slip != :overrun).map(slip => some(slip))
  var seed = 0
  for level in Level.all {
    for question in Question.all {
      for focus in focuses {
        order = Order { level, question, focus }
        for _ in 0..8 {
          seed += 1
          check(order, deal(order, seed))
        }
      }
    }
  }
}

test "a problem is what was ordered, and the correct working solves it" {
  for_every_order((order, problem) => {
    expect problem.question == order.question
    expect 40 * 60 <= problem.opens_at() < 58 * 60
    expect working.lateness(problem, Theory {}) == 0
  })
}

test "a practice problem sets the trap, and its crate has the bait" {
  for_every_order((order, problem) => {
    slip = order.focus else return
    expect diagnosis.traps(problem).has(slip)
    if problem.question == :pick {
      blamed = problem.crate.filter_map(song => diagnosis.diagnose(problem, problem.lateness(song)))
      expect blamed.any(theory => theory.slips == [slip])
    }
  })
}

test "no slip is mistaken for another" {
  for_every_order((_, problem) => {
    for slip in Slip.all {
      lateness = diagnosis.cost(problem, slip) else continue
      expect diagnosis.diagnose(problem, lateness)?.slips == some([slip])
    }
  })
}

test "no song appears twice, and a crate has six of different lengths" {
  for_every_order((_, problem) => {
    songs = (problem.before + problem.after + problem.crate).filter(item => item.kind == :song)
    expect Set.of(songs.map(song => song.title)).size == songs.size
    if problem.question == :pick {
      expect Set.of(problem.crate.map(song => song.length)).size == 6
    }
  })
}

fn sample(focus: Slip?) -> List<Problem> {
  List.filled_by(100, seed => deal(Order { level: :weekends, question: :talk, focus }, seed))
}

test "practice at borrowing has more minutes to borrow" {
  expect sample(:hundred).sum(minutes_crossed) > sample(none).sum(minutes_crossed) + 80
}

test "some crates have more than one song that fits" {
  problems = List.filled_by(50, seed => deal(Order { level: :overnights, question: :pick }, seed))
  expect problems.any(problem => [0, 1, 2, 3, 4, 5].count(at => problem.accepts(:song(at))) > 1)
}

test "any seed deals a problem that can be solved" (order: Order, seed: Int) {
  problem = deal(order, seed)
  expect problem.accepts(problem.solution())
}
