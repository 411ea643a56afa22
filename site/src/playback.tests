import test_tabs { css, open_tab, wait }
import ./presenter { answer, headline, open_problem }
import ./rules/samples { when_to_start }

with test_tabs

test "nothing gives the verdict away until the answer has played out" {
  tab = open_problem(when_to_start())
  expect tab.texts(css("svg text")) == ["54:17", "past the hour"] and tab.count(css(".lit")) == 18
  tab.type("Start at", "56:57")
  tab.click("Play it out")
  wait(1500ms)
  expect "54:17" < tab.texts(css(".time"))[0] < "60:00"
  expect headline(tab) == "When must the final track start?"
  expect tab.count(css(".annotation, .practice li")) == 0

  wait(3s)
  expect tab.texts(css(".time")) == ["60:40"]
  expect headline(tab) == "News cuts off the last 40 seconds"
  expect tab.count(css(".annotation, .practice li")) == 2
}

test "a replay doesn't mark the answer again" {
  tab = open_problem(when_to_start())
  answer(tab, "56:17")
  tab.click("Replay")
  expect tab.texts(css(".time")) == ["54:17"] and tab.count(css(".climbed")) == 1
  wait(5s)
  expect tab.texts(css(".time")) == ["60:00"] and tab.count(css(".climbed")) == 1
}

test "the playback stops if another tab moves on" {
  tab = open_problem(when_to_start())
  answer(tab, "56:17")
  tab.click("Replay")
  open_tab("/").click("Next problem")
  expect tab.is_visible("Talk for")
}

test "pressing Skip a moment too late doesn't skip the lesson" {
  tab = open_problem(when_to_start())
  tab.type("Start at", "56:57")
  tab.press("enter")
  wait(3900ms)
  expect tab.is_focused("Skip to the news")
  wait(300ms)
  tab.press("enter")
  expect tab.texts(css(".lesson h3")) == ["The 100-second minute"]
}
