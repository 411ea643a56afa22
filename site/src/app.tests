import test_tabs { css, open_tab }
import ./presenter { answer, gone_live, headline, open_drill, open_problem, rungs_climbed, verdict }
import ./rules/drill { Drill }
import ./rules/problem { Problem }
import ./rules/samples { ident, overrunning_guest, song, when_to_start }

with test_tabs

test "the first problem shows its running order, and keeps its answer back" {
  tab = open_drill(drill.opening(5))
  expect tab.texts(css(".headline")) == ["When must the final track start?"]
  expect tab.texts(css(".name b"))
    == ["You, on the mic", "A Waltz for the Night Shift", "Station ident"]
  expect tab.texts(css(".length")) == ["?", "3:32", "0:13"]
  expect tab.count(css(".starts")) == 1 and not tab.screen().contains("56:15")
}

test "the example in README.md runs as shown" {
  fitted = open_drill(drill.opening(5))
  answer(fitted, "56:15")
  expect headline(fitted) == "Show finishes dead on the hour" and rungs_climbed(fitted) == 1

  missed = open_drill(drill.opening(5))
  answer(missed, "56:28")
  expect verdict(missed)
    == ["0:13 chopped", "The forgotten ident", "The forgotten ident 2 to solve"]
}

test "a newcomer is asked when to start one song, with just an ident after it" {
  tab = open_tab("/")
  expect tab.texts(css(".headline")) == ["When must the final track start?"]
  expect tab.texts(css(".name b")) is ["You, on the mic", _, "Station ident"]
  expect not tab.has_text(css(".chart"), "Crossfade")
}

test "the question names the track that she has to start" {
  two_tracks = [song("First", 200), song("Second", 150), ident(12)]
  tab = open_problem(Problem { ..when_to_start(), after: two_tracks })
  expect tab.texts(css(".headline, .prose")) == [
    "When must the last two tracks start?",
    "The studio clock reads 51:58. Count back from the news at 60:00 to find when “First” has to start.",
  ]
}

test "starting over asks first" {
  tab = open_problem(when_to_start(), rung: 7)
  tab.click("Start over")
  tab.click("Cancel")
  expect tab.is_visible("Level 3 of 5")
  tab.click("Start over")
  tab.click("Forget it all")
  expect tab.is_visible("Level 1 of 5")
}

test "the jargon is explained until she has met it all" {
  expect open_problem(when_to_start(), rung: 5).is_visible("New to the studio?")
  expect not open_problem(when_to_start(), rung: 6).is_visible("New to the studio?")
}

test "starting over on the first problem leaves nothing of it behind" {
  tab = open_problem(when_to_start())
  tab.type("Start at", "3:43")
  tab.click("Play it out")
  tab.click("Start over")
  tab.click("Forget it all")
  expect tab.value("Start at") == "" and tab.count(css(".desk [role=alert]")) == 0
}

test "however a new problem arrives, the page looks as it would if she had just opened it" {
  tab = gone_live(overrunning_guest(1))

  // The first can't be read, and the second is overtaken.
  answer(tab, each("soon", "2:43"))
  expect tab.count(css(".time-form [role=alert], .actions[role=alert]")) == 1

  acting = if each(false, true) { open_tab("/") } else { tab }
  ways: List<List<Text>> = [
    ["Start over", "Forget it all"],
    ["Next problem"],
    ["End the shift", "Start the next shift"],
  ]
  presses = ways[each(0..3)]
  if presses[0] != "Start over" { answer(acting, "2:18") }
  for label in presses { acting.click(label) }
  expect tab.screen() == open_tab("/").screen()
}
