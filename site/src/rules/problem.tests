import ./samples { how_long_to_talk, song, too_long, when_to_start, which_song }
import ./timing { written }

fn accepted_times(problem: Problem) -> List<Text> {
  List.filled_by(2 * hour, at => at).filter(at => problem.accepts(:time(at))).map(written)
}

test "the times on the clock are counted back from the news" {
  expect written(when_to_start().opens_at()) == "54:17"
  expect written(how_long_to_talk().opens_at()) == "51:05"
  expect written(how_long_to_talk().slot_starts_at()) == "54:40"
  expect written(which_song().opens_at()) == "56:30"
}

test "a time fits if it's exact or up to two seconds short, and not otherwise" {
  expect accepted_times(when_to_start()) == ["56:15", "56:16", "56:17"]
  expect accepted_times(how_long_to_talk()) == ["2:16", "2:17", "2:18"]
}

test "either of two songs that fit is accepted" {
  expect [0, 1, 2, 3].filter(position => which_song().accepts(:song(position))) == [1, 2]
}

test "a song in the crate is named by its full length, which is how it's played" {
  crate = [song("Fits", 200), song("Too long", 205)].map(song => Item { ..song, crossfade: 5 })
  expect Problem { ..which_song(), crate }.fitting_songs() == [crate[0]]
}

test "an answer that can't be played fills nothing" {
  expect when_to_start().fill(:time(54 * 60 + 16)) is none
  expect when_to_start().fill(:time(Int.min_value())) is none
  expect when_to_start().fill(:song(0)) is none
  expect how_long_to_talk().fill(:time(each(-1, 901))) is none
  expect which_song().fill(:song(each(-1, 4))) is none
}

test "a rescue is accepted with just the links that fit the order that she chose" {
  cases: List<(Changes, List<Int>)> = [
    (Changes {}, []),
    (Changes { drops_trail: true }, [7, 8, 9]),
    (Changes { spare: 0 }, [45, 46, 47]),
    (Changes { spare: 1 }, [0, 1]),
    (Changes { spare: 2 }, []),
    (Changes { drops_trail: true, spare: 0 }, [71, 72, 73]),
  ]
  links = List.filled_by(1000, i => i - 50)
  for (changes, fitting) in cases {
    expect links.filter(length => too_long().accepts(:rescue(changes, length))) == fitting
  }
}

test "only a rescue can be changed, and only for a spare that it has" {
  expect how_long_to_talk().fill(:rescue(Changes {}, 138)) is none
  expect too_long().fill(:rescue(Changes { spare: each(-1, 3) }, 0)) is none
}

expect judge(1) == :chopped(1)
expect judge(-2) == :fits(2)
expect judge(-3) == :dead_air(3)
