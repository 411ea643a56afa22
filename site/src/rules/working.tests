import ./samples { how_long_to_talk, too_long, when_to_start }
import ./slips { Lines }

fn lines(problem: Problem, slips: List<Slip>, only_in: Lines = :every_line) -> List<Text> {
  work(problem, Theory { slips, lines: only_in })
    .map(sum => "{sum.written()} = {sum.result.written()}")
}

test "the correct working reaches the answer" {
  expect lines(when_to_start(), []) == ["3:35 + 0:12 − 0:04 = 3:43", "60:00 − 3:43 = 56:17"]
  expect lines(how_long_to_talk(), []) == [
    "2:55 + 0:10 − 0:03 = 3:02",
    "60:00 − 3:02 = 56:58",
    "51:05 + 3:10 + 0:25 = 54:40",
    "56:58 − 54:40 = 2:18",
  ]
}

test "each slip changes the line where it's made" {
  expect lines(when_to_start(), [:hundred])[1] == "60:00 − 3:43 = 56:57"
  expect lines(when_to_start(), [:carry])[1] == "60:00 − 3:43 = 57:17"
  expect lines(when_to_start(), [:ident])[0] == "3:35 = 3:35"
  expect lines(when_to_start(), [:fade_added])[0] == "3:35 + 0:12 + 0:04 = 3:51"
  expect lines(when_to_start(), [:fade_ignored])[0] == "3:35 + 0:12 = 3:47"
  expect lines(how_long_to_talk(), [:overrun])[2] == "51:05 + 3:10 = 54:15"
}

test "a hundred-second minute gives what a calculator would" {
  // 6000 − (255 + 10 − 3) − (5105 + 310 + 25) is 298.
  expect lines(how_long_to_talk(), [:hundred])[3] == "57:38 − 54:40 = 2:98"
}

test "a minute can go uncarried in one step, or in all of them" {
  problem = how_long_to_talk()
  expect lines(problem, [:carry], only_in: :first)[0] == "2:55 + 0:10 − 0:03 = 2:02"
  expect lateness(problem, Theory { slips: [:carry], lines: :first }) == 60
  expect lateness(problem, Theory { slips: [:carry] }) == 120
}

test "an order that's too long has a gap below zero, even on a calculator" {
  expect lines(too_long(), [])[3] == "55:38 − 55:55 = −0:17"
  expect lines(Problem { ..too_long(), gap: -62 }, [])[3] == "55:38 − 56:40 = −1:02"
  expect lateness(too_long(), Theory { slips: [:hundred], lines: :fourth }) == 0
}
