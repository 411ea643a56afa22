// Answers that she gives just after an overrun.
import test_tabs { BrowserTab, css, wait }
import ./presenter { answer, gone_live, open_drill, pick, rungs_climbed, verdict }
import ./rules/drill { Drill }
import ./rules/level { Rung }
import ./rules/samples { afternoon_songs, breakfast_guest }

with test_tabs

// How long after going live she has just heard of the second overrun.
const second_overrun = 9500ms

test "an ident that's forgotten just as the guest overruns is named, and costs a rung" {
  tab = gone_live(breakfast_guest(), rung: each(12, 13), after: second_overrun + 1s)
  answer(tab, "2:22")
  expect verdict(tab) == ["1:00 chopped", "The forgotten ident", "The forgotten ident 2 to solve"]
  expect rungs_climbed(tab) == 12
  tab.click("End the shift")
  expect tab.texts(css(".cause, .miss b")) == ["The forgotten ident", "1:00"]
  expect tab.texts(css(".habit.blamed b")) == ["The forgotten ident"]
}

test "the page says how the plan changed, and which plan each working is for, even after a reload" {
  tab = gone_live(breakfast_guest(), rung: 13, after: second_overrun + 1s)
  answer(tab, "2:22")
  wait(1m)
  if each(false, true) { tab.reload() }
  expect tab.is_visible("You talked for 2:22. Anything from 1:20 to 1:22 fits.")
  expect tab.texts(css(".late-change")) == [
    "The plan changed as you answered: your guest took another 0:50, and the chart counts it. Nobody replans that fast, so your answer was checked for slips on the old plan, where you'd have had 0:10 chopped.",
  ]
  expect tab.texts(css(".mistaken h3, .mistaken .sum")) == [
    "How it goes wrong, on the old plan",
    "3:05 = 3:05",
    "60:00 − 3:05 = 56:55",
    "52:00 + 2:00 + 0:33 = 54:33",
    "56:55 − 54:33 = 2:22",
  ]
  expect tab.texts(css(".wrong")) == ["3:05", "56:55", "2:22"]
  expect tab.texts(css(".correct h3, .correct .sum")) == [
    "How it works out, on the new plan",
    "3:05 + 0:10 = 3:15",
    "60:00 − 3:15 = 56:45",
    "52:00 + 2:00 + 0:33 + 0:50 = 55:23",
    "56:45 − 55:23 = 1:22",
  ]
}

test "the first overrun is allowed for in the same way" {
  tab = gone_live(breakfast_guest(), after: 2500ms)
  answer(tab, "2:55")
  expect verdict(tab) == ["0:43 chopped", "The forgotten ident", "The forgotten ident 2 to solve"]
  expect tab.has_text(css(".late-change"), "your guest took another 0:33")
}

test "just after an overrun, an answer to the old plan is handed back, and one to the new plan fits" {
  tab = gone_live(breakfast_guest(), rung: 13, after: second_overrun + 1s)
  answer(tab, "2:12")
  expect tab.is_visible("The plan changed just as you answered, so that wasn't marked.")
  answer(tab, "1:22")
  expect verdict(tab) == ["Out at 60:00"] and rungs_climbed(tab) == 14
  expect tab.count(css(".late-change")) == 0
}

test "just after an overrun, no slip is named unless it explains the miss on the old plan" {
  // On the new plan, 1:32 would be a forgotten ident.
  (typed, note) = each(("2:17", "0:55 chopped"), ("1:32", "0:10 chopped"))
  tab = gone_live(breakfast_guest(), rung: 13, after: second_overrun + 1s)
  answer(tab, typed)
  expect verdict(tab) == [note, "Not one of the usual slips"]
  expect tab.has_text(css(".late-change"), "your guest took another 0:50")
}

test "five seconds after the overrun, an answer to the old plan is stale" {
  tab = gone_live(breakfast_guest(), rung: 13, after: second_overrun + 5s)
  answer(tab, "2:12")
  expect verdict(tab) == ["0:50 chopped", "The stale plan", "The stale plan 2 to solve"]
  expect tab.count(css(".late-change")) == 0
}

test "once a hint has stopped the clock, her slip is looked for in the new plan" {
  tab = gone_live(breakfast_guest(), rung: 13, after: second_overrun + 1s)
  tab.click("Show a hint")
  answer(tab, "1:32")
  expect verdict(tab) == ["0:10 chopped", "The forgotten ident", "The forgotten ident 2 to solve"]
  expect rungs_climbed(tab) == 13
  expect tab.count(css(".late-change")) == 0
}

test "the song for the old plan is handed back, and if time then runs out, the gap is dead air" {
  tab = open_drill(Drill(afternoon_songs(), rung: 7))
  expect tab.has_text(css(".prose"), "went on air at 53:43")
  tab.click("Go live")
  wait(1500ms)
  pick(tab, "Planned")
  expect tab.is_visible("The plan changed just as you answered, so that wasn't marked.")
  wait(80s)
  expect verdict(tab) == ["2:57 of dead air", "Out of time"] and rungs_climbed(tab) == 6
  expect tab.is_visible(
    "Your guest finished before you answered. The gap was 2:57, which “Snug” (2:56) fits."
  )
  expect tab.is_visible("Have another go at the same kind of question.")
  expect tab.texts(css(".lesson p")) == [
    "With nothing cued, the rest of the show played early. Work out the gap before you go live, and then you need only take off the overrun.",
  ]
}
