import ./problem { Answer }
import ./samples { how_long_to_talk, when_to_start, which_song }
import ./timing { written }

fn spans(problem: Problem, answer: Answer) -> List<Text> {
  filler = problem.fill(answer) else panic("the answer can be played")
  play(problem, filler).map(bar => "{written(bar.from)}-{written(bar.to)}")
}

test "the final track starts when she says, and the ident overlaps its end" {
  expect spans(when_to_start(), :time(56 * 60 + 57))
    == ["54:17-56:57", "56:57-60:32", "60:28-60:40"]
}

test "her link follows the guest and the overrun" {
  expect spans(how_long_to_talk(), :time(120))
    == ["51:05-54:15", "54:15-54:40", "54:40-56:40", "56:40-59:35", "59:32-59:42"]
}

test "a song that she picks plays for its own length" {
  expect spans(which_song(), :song(1)) == ["56:30-59:48", "59:43-59:58"]
}
