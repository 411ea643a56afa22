// Problems that were worked out by hand, for the other tests to share.
import ./problem { Item, Length, Problem }
import ./round { Round }
import ./slips { Slip }

pub fn song(title: Str, length: Length) -> Item {
  Item { kind: :song, title, credit: "The Testcards", length }
}

pub fn ident(length: Length, crossfade: Length = 0) -> Item {
  Item { kind: :ident, title: "Station ident", length, crossfade }
}

// 3:35 + 0:12 − 0:04 is 3:43, so the track starts at 56:17. Her mic opens at 54:17.
pub fn when_to_start() -> Problem {
  Problem { question: :start, gap: 120, after: [song("Last Bus", 215), ident(12, crossfade: 4)] }
}

// The clock reads 54:30, and 3:44 + 0:12 has to start at 56:04.
pub fn song_and_ident() -> Problem {
  Problem { question: :start, gap: 94, after: [song("Low Tide", 224), ident(12)] }
}

// The guest starts at 51:05 and runs 3:10 + 0:25, until 54:40. What follows is 2:55 + 0:10 − 0:03,
// which is 3:02, and so starts at 56:58. That leaves 2:18.
pub fn how_long_to_talk() -> Problem {
  Problem {
    question: :talk,
    before: [
      Item { kind: :guest, title: "Mina Holt", credit: "beekeeper", length: 190 },
      Item { kind: :overrun, title: "Overrun", length: 25 },
    ],
    gap: 138,
    after: [song("Low Tide", 175), ident(10, crossfade: 3)],
  }
}

// It's 56:30, and the ident takes 0:15 − 0:05, so the gap is 3:20.
pub fn which_song() -> Problem {
  Problem {
    question: :pick,
    gap: 200,
    after: [ident(15, crossfade: 5)],
    crate: [song("Short", 190), song("Snug", 198), song("Exact", 200), song("Long", 214)],
  }
}

// The same guest, before and after each overrun. The plan has 2:43 of talk from 54:15. The first
// overrun leaves 2:18 from 54:40, and she hears of it at 54:20. The second leaves 1:45 from 55:13.
pub fn overrunning_guest(overruns: Int) -> Round {
  once = how_long_to_talk()
  again = Item { kind: :overrun, title: "One more thing", length: 33 }
  plan = Problem { ..once, before: once.before[..1], gap: 163 }
  twice = Problem { ..once, before: once.before + [again], gap: 105 }
  Round(plan, replans: [once, twice][..overruns], notice: 20)
}

// A guest runs from 52:00 to 54:00, and 3:05 + 0:10 has to start at 56:45, which leaves 2:45. An
// overrun of 0:33 leaves 2:12, and nine seconds later one of 0:50 leaves 1:22.
pub fn breakfast_guest() -> Round {
  heard = [
    Item { kind: :guest, title: "Mina Holt", length: 120 },
    Item { kind: :overrun, title: "Overrun", length: 33 },
    Item { kind: :overrun, title: "One more thing", length: 50 },
  ]
  plan = Problem {
    question: :talk,
    before: heard[..1],
    gap: 165,
    after: [song("Low Tide", 185), ident(10)],
  }

  once = Problem { ..plan, before: heard[..2], gap: 132 }
  twice = Problem { ..plan, before: heard[..3], gap: 82 }
  Round(plan, replans: [once, twice], notice: 14)
}

pub fn trail(length: Length, crossfade: Length = 0) -> Item {
  Item { kind: :trail, title: "Trail for the next show", length, crossfade }
}

// A guest runs from 53:00 to 55:00, and 3:44 + 0:30 − 0:04 + 0:12 has to start at 55:38, which
// leaves 0:38. After an overrun of 0:55, the order is 0:17 too long.
pub fn too_long() -> Problem {
  Problem {
    question: :rescue,
    before: [
      Item { kind: :guest, title: "Mina Holt", length: 120 },
      Item { kind: :overrun, title: "Overrun", length: 55 },
    ],
    gap: -17,
    after: [song("Low Tide", 224), trail(30, crossfade: 4), ident(12)],
    crate: [song("Short", 160), song("Snug", 206), song("Long", 216)],
  }
}

// That problem, from standby.
pub fn afternoon_rescue(focus: Slip? = none) -> Round {
  late = too_long()
  Round(Problem { ..late, before: late.before[..1], gap: 38 }, focus, replans: [late], notice: 75)
}

// A guest runs from 50:00 to 52:00, and 3:05 + 3:30 − 0:10 + 0:25 − 0:03 + 0:10 has to start at
// 53:03, which leaves 1:03. An overrun of 0:33 leaves 0:30, and after one of 0:57 it's 0:27 too
// long.
pub fn breakfast_rescue(focus: Slip? = none) -> Round {
  heard = [
    Item { kind: :guest, title: "Mina Holt", length: 120 },
    Item { kind: :overrun, title: "Overrun", length: 33 },
    Item { kind: :overrun, title: "One more thing", length: 57 },
  ]
  plan = Problem {
    question: :rescue,
    before: heard[..1],
    gap: 63,
    after: [
      song("Low Tide", 185),
      Item { ..song("Last Bus", 210), crossfade: 10 },
      trail(25, crossfade: 3),
      ident(10),
    ],
    crate: [song("Short", 165), song("Snug", 192), song("Long", 200)],
  }

  once = Problem { ..plan, before: heard[..2], gap: 30 }
  twice = Problem { ..plan, before: heard[..3], gap: -27 }
  Round(plan, focus, replans: [once, twice], notice: 14)
}

// The clock reads 53:42, and 4:08 + 0:30 − 0:04 + 0:13 has to start at 55:13. With a longer ident,
// it starts that much sooner.
pub fn trail_and_ident(ident_length: Length = 13) -> Problem {
  after = [song("Low Tide", 248), trail(30, crossfade: 4), ident(ident_length)]
  Problem { question: :start, gap: 104 - ident_length, after }
}

// A guest runs from 52:00 to 54:00, and 3:05 + 0:25 − 0:03 + 0:12 has to start at 56:21, which
// leaves 2:21. An overrun of 0:36 leaves 1:45. The trail and the ident take 0:34.
pub fn afternoon_guest() -> Round {
  heard = [
    Item { kind: :guest, title: "Mina Holt", length: 120 },
    Item { kind: :overrun, title: "Overrun", length: 36 },
  ]
  after = [song("Low Tide", 185), trail(25, crossfade: 3), ident(12)]
  late = Problem { question: :talk, before: heard, gap: 105, after }
  Round(Problem { ..late, before: heard[..1], gap: 141 }, replans: [late], notice: 75)
}

// A guest runs from 53:43 to 56:08, and 0:10 − 0:05 has to start at 59:55, which leaves 3:47. An
// overrun of 0:50 leaves 2:57.
pub fn afternoon_songs() -> Round {
  heard = [
    Item { kind: :guest, title: "Mina Holt", length: 145 },
    Item { kind: :overrun, title: "Overrun", length: 50 },
  ]
  late = Problem {
    question: :pick,
    before: heard,
    gap: 177,
    after: [ident(10, crossfade: 5)],
    crate: [song("Short", 160), song("Snug", 176), song("Planned", 227)],
  }

  Round(Problem { ..late, before: heard[..1], gap: 227 }, replans: [late], notice: 75)
}
