import test_tabs { css }
import ../presenter { answer, open_problem, pick }
import ../rules/samples { how_long_to_talk, ident, song, when_to_start, which_song }

with test_tabs

test "a slip is named, and its working is set beside the correct one" {
  tab = open_problem(when_to_start())
  answer(tab, "56:57")
  expect tab.is_visible("You started at 56:57. Anything from 56:15 to 56:17 fits.")
  expect tab.texts(css(".lesson h3")) == ["The 100-second minute"]
  expect tab.texts(css(".mistaken .sum")) == ["3:35 + 0:12 − 0:04 = 3:43", "60:00 − 3:43 = 56:57"]
  expect tab.texts(css(".correct .sum")) == ["3:35 + 0:12 − 0:04 = 3:43", "60:00 − 3:43 = 56:17"]
  expect tab.texts(css(".wrong")) == ["56:57"]
}

test "two slips are both explained, and a guess is blamed on neither" {
  tab = open_problem(when_to_start())
  answer(tab, "56:49")
  expect tab.texts(css(".lesson h3")) == ["The 100-second minute", "The added crossfade"]
  guess = open_problem(when_to_start())
  answer(guess, "55:00")
  expect guess.texts(css(".lesson h3")) == ["Not one of the usual slips"]
  expect guess.count(css(".mistaken")) == 0
}

test "a wrong song is explained, and every song that fits is named" {
  tab = open_problem(which_song())
  pick(tab, "Short")
  expect tab.texts(css(".lesson h3")) == ["The added crossfade"]
  expect tab.is_visible(
    "Your song ran 3:10. The gap was 3:20, which “Snug” (3:18) or “Exact” (3:20) fits."
  )
}

test "a hint sets up the sums, keeps back the answer, and leaves what she had typed" {
  tab = open_problem(how_long_to_talk())
  tab.type("Talk for", "2:")
  tab.click("Show a hint")
  expect tab.texts(css(".hint .sum")) == [
    "2:55 + 0:10 − 0:03 = 3:02",
    "60:00 − 3:02 = 56:58",
    "51:05 + 3:10 + 0:25 = 54:40",
    "56:58 − 54:40 = ?",
  ]
  expect tab.is_focused("Talk for") and tab.value("Talk for") == "2:"
}

test "a link that runs long is told what it cost, and what would have fitted" {
  tab = open_problem(Problem {
    question: :talk,
    gap: 60,
    after: [song("Low Tide", 175), ident(10)],
  })

  answer(tab, "1:10")
  expect tab.is_visible("You talked for 1:10. Anything from 0:58 to 1:00 fits.")
  expect tab.is_visible("Listeners miss the ident.")
  expect tab.texts(css(".lesson h3")) == ["The forgotten ident"]
}
