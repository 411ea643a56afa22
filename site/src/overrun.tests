// Answers that she gives just after an overrun.
import test_tabs { BrowserTab, css, wait }
import ./presenter { answer, open_drill }
import ./rules/drill { Drill }
import ./rules/level { Rung }
import ./rules/samples { breakfast_guest }

with test_tabs

// The extra half second puts her between two ticks of the clock.
fn after_second_overrun(delay: Duration, rung: Rung = 13) -> BrowserTab {
  tab = open_drill(Drill(breakfast_guest(), rung))
  tab.click("Go live")
  wait(9500ms + delay)
  tab
}

// The chart's note, the lesson's heading, and what she has to practice.
fn verdict(tab: BrowserTab) -> List<Text> {
  tab.texts(css(".annotation strong, .lesson h3, .practice li"))
}

test "an ident that's forgotten just as the guest overruns is named, and costs a rung" {
  tab = after_second_overrun(1s, rung: each(12, 13))
  answer(tab, "2:22")
  expect verdict(tab) == ["1:00 chopped", "The forgotten ident", "The forgotten ident 2 to solve"]
  expect tab.count(css(".climbed")) == 12
  tab.click("End the shift")
  expect tab.texts(css(".cause, .miss b")) == ["The forgotten ident", "1:00"]
  expect tab.texts(css(".habit.blamed b")) == ["The forgotten ident"]
}

test "at that moment, an answer to the old plan is handed back, and one to the new plan fits" {
  tab = after_second_overrun(1s)
  answer(tab, "2:12")
  expect tab.is_visible("The plan changed just as you answered, so that wasn't marked.")
  answer(tab, "1:22")
  expect verdict(tab) == ["Out at 60:00"] and tab.count(css(".climbed")) == 14
}

test "at that moment, a miss that no slip explains has none named" {
  tab = after_second_overrun(1s)
  answer(tab, "2:17")
  expect verdict(tab) == ["0:55 chopped", "Not one of the usual slips"]
}

test "five seconds after the overrun, an answer to the old plan is stale" {
  tab = after_second_overrun(5s)
  answer(tab, "2:12")
  expect verdict(tab) == ["0:50 chopped", "The stale plan", "The stale plan 2 to solve"]
}

test "once a hint has stopped the clock, her slip is looked for in the new plan" {
  tab = after_second_overrun(1s)
  tab.click("Show a hint")
  answer(tab, "1:32")
  expect verdict(tab) == ["0:10 chopped", "The forgotten ident", "The forgotten ident 2 to solve"]
  expect tab.count(css(".climbed")) == 13
}
