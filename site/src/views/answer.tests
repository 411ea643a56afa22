import test_tabs { css, wait }
import ../presenter { answer, headline, open_problem, pick, rungs_climbed, saved_text }
import ../rules/samples { how_long_to_talk, ident, song, when_to_start, which_song }

with test_tabs

test "the headline gives the verdict to the second" {
  cases = [
    ("56:14", "Station falls silent for 3 seconds"),
    ("56:15", "Show finishes with 2 seconds to spare"),
    ("5617", "Show finishes dead on the hour"),
    ("56:18", "News cuts off the last second"),
    ("57:17", "News cuts off the last minute"),
    ("57:22", "News cuts off the last 1 minute 5 seconds"),
  ]
  for (typed, expected) in cases {
    tab = open_problem(when_to_start())
    answer(tab, typed)
    expect headline(tab) == expected
  }
}

test "the form takes each way of typing a start" {
  tab = open_problem(when_to_start())
  answer(tab, each("56:15", "56.15", "5615"))
  expect tab.is_visible("You started at 56:15. Anything from 56:15 to 56:17 fits.")
}

test "the form takes each way of typing a length" {
  tab = open_problem(Problem { ..how_long_to_talk(), gap: 78 })
  answer(tab, each("1:17", "1.17", "77"))
  expect tab.is_visible("You talked for 1:17. Anything from 1:16 to 1:18 fits.")
}

test "the crate lists its songs, and either one that fits is accepted" {
  for title in ["Snug", "Exact"] {
    tab = open_problem(which_song())
    expect tab.texts(css(".crate strong")) == ["3:10", "3:18", "3:20", "3:34"]
    pick(tab, title)
    expect headline(tab).starts_with("Show finishes")
  }
}

test "the song that she presses is the one that's charted and marked" {
  cases = [
    ("Short", "3:10", "0:10 of dead air"),
    ("Snug", "3:18", "Out at 59:58"),
    ("Exact", "3:20", "Out at 60:00"),
    ("Long", "3:34", "0:14 chopped"),
  ]
  for (title, length, note) in cases {
    tab = open_problem(which_song())
    pick(tab, title)
    expect tab.texts(css(".slot .name b, .slot .length, .annotation strong"))
      == [title, length, note]
  }
}

test "a start that can't be read or played is handed back unmarked" {
  tab = open_problem(when_to_start())
  answer(tab, "")
  expect tab.texts(css("#reading")) == ["Type a time on the clock, such as 52:05."]
  answer(tab, "3:43")
  expect tab.texts(css("#reading")) == ["Give a time on the clock, from 54:17 to 60:00."]
  answer(tab, "56.17")
  expect headline(tab) == "Show finishes dead on the hour"
}

test "the form says how it reads a length, and refuses a time on the clock" {
  tab = open_problem(how_long_to_talk())
  answer(tab, "2:5")
  expect tab.texts(css("#reading")) == ["Type minutes and seconds, such as 4:05."]
  answer(tab, "56:58")
  expect tab.is_visible("Give the length of your link, which can be up to 15:00.")
  tab.type("Talk for", "78")
  expect tab.texts(css("#reading")) == ["1 minute 18 seconds"]
}

test "the keyboard alone gets from one problem to the next, which starts blank" {
  tab = open_problem(when_to_start())
  tab.type("Start at", "56:17")
  tab.press("enter")
  wait(5s)
  expect tab.is_focused("Next problem")
  tab.press("enter")
  expect tab.is_focused("Talk for") and tab.value("Talk for") == ""
}

test "a reload doesn't reopen a problem that's been marked" {
  tab = open_problem(when_to_start())
  answer(tab, "56:57")
  tab.reload()
  expect headline(tab) == "News cuts off the last 40 seconds" and not tab.is_visible("Play it out")
}

// It's 54:27, and 3:05 + 0:10 has to start at 56:45, which leaves 2:18.
fn plain_link() -> Problem {
  Problem { question: :talk, gap: 138, after: [song("Low Tide", 185), ident(10)] }
}

const ask_for_a_point = "Put a point or a colon between the minutes and the seconds, such as 4.05."

test "a link of 218 is handed back, and 2.18 then fits" {
  tab = open_problem(plain_link(), rung: 4)
  for typed in ["218", "138", "100", "0218"] {
    answer(tab, typed)
    expect rungs_climbed(tab) == 4 and tab.is_visible("Problem 1 of 10")
    expect tab.texts(css("#reading")) == [ask_for_a_point]
  }

  answer(tab, "2.18")
  expect headline(tab) == "Show finishes dead on the hour" and rungs_climbed(tab) == 5
}

test "no bare number from 100 up has a reading or is marked, whichever reading would fit" {
  tab = open_problem(plain_link(), rung: 4)
  saved = saved_text(tab)
  numbers = [
    "100", "136", "160", "199", "217", "900", "901", "1500", "5645", "10000",
    "99999999999999999999",
  ]
  for number in numbers {
    for typed in [number, "0{number}", " 000{number} "] {
      tab.type("Talk for", typed)
      expect tab.texts(css("#reading")).join("") == ""
      tab.press("enter")
      expect tab.texts(css("#reading")) == [ask_for_a_point]
      expect saved_text(tab) == saved
    }
  }
}

test "a link of 99 is played as 1:39" {
  tab = open_problem(plain_link())
  answer(tab, "99")
  expect tab.texts(css(".slot .length, .annotation strong")) == ["1:39", "0:39 of dead air"]
}
