import ./problem { Answer, Item }
import ./samples {
  how_long_to_talk, ident, overrunning_guest, song, too_long, trail, trail_and_ident, when_to_start,
  which_song,
}
import ./timing { read_length }

fn blamed(problem: Problem, answer: Answer) -> List<Slip> {
  filler = problem.fill(answer) else panic("the answer can be played")
  theory = diagnose(problem, problem.lateness(filler)) else return []
  theory.slips
}

fn typed(text: Str) -> Answer { :time(read_length(text) else panic("it's a time")) }

test "each slip is found from the answer that it gives" {
  expect blamed(when_to_start(), typed("56:57")) == [:hundred]
  expect blamed(when_to_start(), typed("57:17")) == [:carry]
  expect blamed(when_to_start(), typed("56:25")) == [:ident]
  expect blamed(when_to_start(), typed("56:09")) == [:fade_added]
  expect blamed(when_to_start(), typed("56:13")) == [:fade_ignored]
  expect blamed(how_long_to_talk(), typed("2:43")) == [:overrun]
  expect blamed(how_long_to_talk(), typed("2:98")) == [:hundred]
}

test "a slip is still found if she left a breath before the news" {
  expect blamed(when_to_start(), typed("56:55")) == [:hundred]
  expect blamed(when_to_start(), typed("56:54")) == []
}

test "a song is blamed on the slip that would have made it look right" {
  expect blamed(which_song(), :song(0)) == [:fade_added]
}

test "two slips at once are both found" {
  // 3:35 + 0:12 + 0:04 is 3:51, and 6000 − 351 is 5649.
  expect blamed(when_to_start(), typed("56:49")) == [:hundred, :fade_added]
}

test "a plan that missed both overruns is found beside another slip" {
  // The plan on standby left 2:43, and the ident takes 0:10 − 0:03.
  once = how_long_to_talk()
  again = Item { kind: :overrun, title: "One more thing", length: 33 }
  twice = Problem { ..once, before: once.before + [again], gap: 105 }
  expect blamed(twice, typed("2:50")) == [:ident, :overrun]
}

test "a slip is found where only another slip gave her the chance to make it" {
  // 3:00 + 2:05 − 0:05 has nothing to borrow. Without the crossfade, 6000 − 505 is 5495.
  after = [song("Round", 180), Item { ..song("Faded", 125), crossfade: 5 }]
  expect blamed(Problem { question: :start, gap: 90, after }, typed("54:95"))
    == [:hundred, :fade_ignored]
}

test "a fit, or a guess, is blamed on nothing" {
  expect blamed(when_to_start(), typed(each("56:17", "56:15", "55:00"))) == []
}

test "a problem has only the traps that its items set" {
  expect traps(when_to_start()) == [:hundred, :carry, :ident, :fade_added, :fade_ignored]
  expect traps(how_long_to_talk()).has(:overrun)
}

test "a slip at just one of two crossfades is found" {
  // 3:35 + 2:45 − 0:06 + 0:12 − 0:03 is 6:23, so the tracks start at 53:37.
  after = [
    song("First", 215),
    Item { ..song("Second", 165), crossfade: 6 },
    ident(12, crossfade: 3),
  ]
  problem = Problem { question: :start, gap: 100, after }
  expect blamed(problem, typed("53:34")) == [:fade_ignored]
  expect blamed(problem, typed("53:25")) == [:fade_added]
}

test "a plan that counts the second overrun but not the first is found" {
  // The plan on standby left 2:43, and the second overrun takes 0:33.
  expect blamed(overrunning_guest(2).replans[1], typed("2:10")) == [:overrun]
}

test "a minute that's carried when she adds, but not when she subtracts, is found" {
  // 2:55 + 2:50 is 5:45. She takes that from 60:00 to get 55:15, and 52:58 from that to get 3:17.
  problem = Problem { question: :talk, gap: 77, after: [song("First", 175), song("Second", 170)] }
  expect blamed(problem, typed("3:17")) == [:carry]
}

test "a backward gap is the excess, or up to a breath less, but never no link at all" {
  cases: List<(Int, List<Int>)> = [(17, [15, 16, 17]), (2, [1, 2]), (1, [1]), (0, []), (-20, [])]
  for (excess, links) in cases {
    problem = Problem { ..too_long(), gap: -excess }
    expect List
        .filled_by(60, link => link)
        .filter(link => blamed(problem, :time(link)) == [:backward])
      == links
  }
}

test "a backward gap is found beside another slip" {
  // Without the ident, she finds the order 0:05 too long.
  expect blamed(too_long(), typed("0:05")) == [:ident, :backward]
}

test "counting only the music is blamed on the ident and the trail, though one slip comes close" {
  expect blamed(trail_and_ident(), typed("55:52")) == [:ident, :trail]
}

test "an answer beside that one, or that one slip gives exactly too, is still blamed on one slip" {
  expect blamed(trail_and_ident(), typed(each("55:51", "55:53"))) == [:hundred]
  expect blamed(trail_and_ident(14), typed("55:52")) == [:hundred]
}

test "counting only the music isn't taken for a stale plan" {
  // The guest runs from 52:00 to 54:36, and 3:05 + 0:25 − 0:03 + 0:12 has to start at 56:21.
  before = [
    Item { kind: :guest, title: "Mina Holt", length: 120 },
    Item { kind: :overrun, title: "Overrun", length: 36 },
  ]
  after = [song("Low Tide", 185), trail(25, crossfade: 3), ident(12)]
  problem = Problem { question: :talk, before, gap: 105, after }
  expect problem.opens_at() == 52 * 60
  expect blamed(problem, typed("2:19")) == [:ident, :trail]
  expect blamed(problem, typed("2:21")) == [:overrun]
}
