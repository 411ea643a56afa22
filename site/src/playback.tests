import test_tabs { css, open_tab, wait }
import ./presenter { answer, headline, open_drill, open_problem, rungs_climbed }
import ./rules/drill { Drill }
import ./rules/samples { overrunning_guest, when_to_start }

with test_tabs

test "nothing gives the verdict away until the answer has played out" {
  tab = open_problem(when_to_start())
  expect tab.texts(css("svg text")) == ["54:17", "past the hour"] and tab.count(css(".lit")) == 18
  tab.type("Start at", "56:57")
  tab.click("Play it out")
  wait(1500ms)
  expect "54:17" < tab.texts(css(".time"))[0] < "60:00"
  expect headline(tab) == "When must the final track start?"
  expect tab.count(css(".annotation, .practice li")) == 0

  wait(3s)
  expect tab.texts(css(".time")) == ["60:40"]
  expect headline(tab) == "News cuts off the last 40 seconds"
  expect tab.count(css(".annotation, .practice li")) == 2
}

test "a replay doesn't mark the answer again" {
  tab = open_problem(when_to_start())
  answer(tab, "56:17")
  tab.click("Replay")
  expect tab.texts(css(".time")) == ["54:17"] and rungs_climbed(tab) == 1
  wait(5s)
  expect tab.texts(css(".time")) == ["60:00"] and rungs_climbed(tab) == 1
}

test "the playback stops if another tab moves on" {
  tab = open_problem(when_to_start())
  answer(tab, "56:17")
  tab.click("Replay")
  open_tab("/").click("Next problem")
  expect tab.is_visible("Talk for")
}

test "pressing Skip a moment too late doesn't skip the lesson" {
  tab = open_problem(when_to_start())
  tab.type("Start at", "56:57")
  tab.press("enter")
  wait(3900ms)
  expect tab.is_focused("Skip to the news")
  wait(300ms)
  tab.press("enter")
  expect tab.texts(css(".lesson h3")) == ["The 100-second minute"]
}

type Ending = answered | timed_out | replayed

test "however a verdict appears unasked, no press in its first half second takes it away" {
  set_time_limit(120s)
  tab = open_drill(Drill(overrunning_guest(1)))
  tab.set_frame_rate(10)
  if each(false, true) { tab.set_reduced_motion(true) }
  tab.click("Go live")
  match each(Ending.answered, Ending.timed_out, Ending.replayed) {
    :answered => {
      tab.type("Talk for", "2:25")
      tab.press("enter")
    }
    :timed_out => wait(19s)
    :replayed => {
      answer(tab, "2:25")
      tab.click("Replay")
    }
  }

  while tab.count(css(".lesson")) == 0 { wait(200ms) }

  wait(500ms)
  way_on = each("Next problem", "End the shift")
  tab.click(way_on)
  expect tab.count(css(".lesson")) == 1
  wait(500ms)
  tab.click(way_on)
  expect tab.count(css(".lesson")) == 0
}
