import test_tabs { css }
import ../presenter { answer, open_problem, pick, verdict }
import ../rules/problem { Item }
import ../rules/samples {
  how_long_to_talk, ident, song, trail_and_ident, when_to_start, which_song,
}

with test_tabs

test "a slip is named, and its working is set beside the correct one" {
  tab = open_problem(when_to_start())
  answer(tab, "56:57")
  expect tab.is_visible("You started at 56:57. Anything from 56:15 to 56:17 fits.")
  expect tab.texts(css(".lesson h3")) == ["The 100-second minute"]
  expect tab.texts(css(".mistaken .sum")) == ["3:35 + 0:12 − 0:04 = 3:43", "60:00 − 3:43 = 56:57"]
  expect tab.texts(css(".correct .sum")) == ["3:35 + 0:12 − 0:04 = 3:43", "60:00 − 3:43 = 56:17"]
  expect tab.texts(css(".wrong")) == ["56:57"]
}

test "each slip gets its own name, explanation and remedy" {
  set_time_limit(120s)

  // 2:55 + 0:30 − 0:03 + 0:10 is 3:32, which starts at 56:28. The guest ends at 54:40, so the gap
  // is 1:48.
  trail = Item { kind: :trail, title: "Trail", length: 30, crossfade: 3 }
  guest = how_long_to_talk().before
  before = [guest[0], Item { ..guest[1], length: 50 }]
  problem = Problem {
    question: :talk,
    before,
    gap: 108,
    after: [song("Low Tide", 175), trail, ident(10)],
  }

  cases = [
    ("2:28", "The 100-second minute", "if a minute has 100 seconds", "write 60:00 as 59:60"),
    ("2:48", "The uncarried minute", "the minutes don't follow", "change the minutes at once"),
    ("1:58", "The forgotten ident", "ident isn't counted", "the ident is the first thing"),
    ("2:15", "The forgotten trail", "trail isn't counted", "a finger on each row"),
    ("1:42", "The added crossfade", "if a crossfade is added", "An overlap gives time back"),
    ("1:45", "The ignored crossfade", "if the items play end to end", "Look at every join"),
    ("2:38", "The stale plan", "if an overrun isn't counted", "Whatever the guest adds"),
  ]
  for (typed, name, explanation, remedy) in cases {
    tab = open_problem(problem)
    answer(tab, typed)
    expect tab.texts(css(".lesson h3, .practice li")) == [name, "{name} 2 to solve"]
    expect tab.has_text(css(".lesson"), explanation) and tab.has_text(css(".lesson em"), remedy)
  }
}

test "two slips are both explained, and a guess is blamed on neither" {
  tab = open_problem(when_to_start())
  answer(tab, "56:49")
  expect tab.texts(css(".lesson h3")) == ["The 100-second minute", "The added crossfade"]
  guess = open_problem(when_to_start())
  answer(guess, "55:00")
  expect guess.texts(css(".lesson h3")) == ["Not one of the usual slips"]
  expect guess.count(css(".mistaken")) == 0
}

test "a wrong song is explained, and every song that fits is named" {
  tab = open_problem(which_song())
  pick(tab, "Short")
  expect tab.texts(css(".lesson h3")) == ["The added crossfade"]
  expect tab.is_visible(
    "Your song ran 3:10. The gap was 3:20, which “Snug” (3:18) or “Exact” (3:20) fits."
  )
}

test "a hint sets up the sums, keeps back the answer, and leaves what she had typed" {
  tab = open_problem(how_long_to_talk())
  tab.type("Talk for", "2:")
  tab.click("Show a hint")
  expect tab.texts(css(".hint .sum")) == [
    "2:55 + 0:10 − 0:03 = 3:02",
    "60:00 − 3:02 = 56:58",
    "51:05 + 3:10 + 0:25 = 54:40",
    "56:58 − 54:40 = ?",
  ]
  expect tab.is_focused("Talk for") and tab.value("Talk for") == "2:"
}

test "a link that runs long is told what it cost, and what would have fitted" {
  tab = open_problem(Problem {
    question: :talk,
    gap: 60,
    after: [song("Low Tide", 175), ident(10)],
  })

  answer(tab, "1:10")
  expect tab.is_visible("You talked for 1:10. Anything from 0:58 to 1:00 fits.")
  expect tab.is_visible("Listeners miss the ident.")
  expect tab.texts(css(".lesson h3")) == ["The forgotten ident"]
}

test "counting only the music gets both lessons, and a working that comes to her answer" {
  tab = open_problem(trail_and_ident())
  answer(tab, "55:52")
  expect verdict(tab) == [
    "0:39 chopped",
    "The forgotten ident",
    "The forgotten trail",
    "The forgotten ident 2 to solve",
    "The forgotten trail 2 to solve",
  ]
  expect tab.texts(css(".mistaken .sum")) == ["4:08 = 4:08", "60:00 − 4:08 = 55:52"]
}
