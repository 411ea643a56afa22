import test_tabs { BrowserTab, css, open_tab, wait }
import ../presenter { answer, gone_live, headline, open_drill, rungs_climbed, save, time_left }
import ../rules/drill { Drill }
import ../rules/problem { Problem }
import ../rules/samples { overrunning_guest, song }

with test_tabs

// The studio clock, and the time that she has left.
fn clocks(tab: BrowserTab) -> List<Text> { tab.texts(css(".time")) + [time_left(tab)] }

test "she plans on standby for as long as she likes, and then replans against the clock" {
  tab = open_drill(Drill(overrunning_guest(1), rung: 7))
  wait(10m)
  expect tab.texts(css(".length")) == ["3:10", "?", "2:55", "0:10"]
  tab.click("Go live")
  expect tab.texts(css(".length")) == ["3:10", "0:25", "?", "2:55", "0:10"]
  expect tab.is_visible("“Your guest is going 0:25 over. Replan!”") and tab.is_focused("Talk for")
  expect clocks(tab) == ["54:20", "0:20"]
  wait(19500ms)
  expect clocks(tab) == ["54:39", "0:01"]
  answer(tab, "2:18")
  expect headline(tab) == "Show finishes dead on the hour" and rungs_climbed(tab) == 8
}

test "if time runs out with her answer half typed, the gap is dead air" {
  tab = gone_live(overrunning_guest(1), rung: 7)
  tab.type("Talk for", "2:")
  wait(30s)
  expect headline(tab) == "Station falls silent for 2 minutes 18 seconds"
  expect tab.texts(css(".lesson h3")) == ["Out of time"] and rungs_climbed(tab) == 6
}

test "a second overrun keeps what she typed, and doesn't mark an answer that it overtook" {
  tab = gone_live(overrunning_guest(2), rung: 7)
  tab.type("Talk for", "2:18")
  wait(16500ms)
  expect tab.is_visible("“No, wait, there's one more thing. That's another 0:33!”")
  expect clocks(tab) == ["54:36", "0:37"]
  tab.press("enter")
  expect tab.is_visible("The plan changed just as you answered, so that wasn't marked.")
  answer(tab, "1:45")
  expect headline(tab) == "Show finishes dead on the hour"
}

test "the clock runs on when a length is handed back" {
  tab = gone_live(overrunning_guest(1), rung: 7)
  answer(tab, "218")
  wait(5500ms)
  expect clocks(tab) == ["54:25", "0:15"]
}

test "a hint stops the clock, and the fit doesn't count" {
  tab = gone_live(overrunning_guest(1), rung: 7, after: 5500ms)
  tab.click("Show a hint")
  wait(5m)
  expect clocks(tab) == ["54:25", "0:15"]
  answer(tab, "2:18")
  expect headline(tab) == "Show finishes dead on the hour" and rungs_climbed(tab) == 7
}

test "a reload doesn't wind the clock back, and a second tab doesn't speed it up" {
  tab = gone_live(overrunning_guest(1), rung: 7, after: 5500ms)
  tab.reload()
  other = open_tab("/")
  wait(5500ms)
  expect clocks(tab) == ["54:30", "0:10"] and clocks(other) == ["54:30", "0:10"]
}

test "time runs out on the second that the guest finishes, and two tabs cost her only one rung" {
  tab = gone_live(overrunning_guest(2), rung: 8)
  other = open_tab("/")
  wait(52500ms)
  expect clocks(tab) == ["55:12", "0:01"] and clocks(other) == ["55:12", "0:01"]
  wait(1s)
  expect not tab.is_visible("Talk for") and not other.is_visible("Talk for")
  wait(5s)
  for either in [tab, other] {
    expect either.is_visible(
      "Your guest finished before you answered. Anything from 1:43 to 1:45 fits."
    )
    expect either.is_visible("Problem 1 of 10") and rungs_climbed(either) == 7
  }
}

test "closing the page pauses the clock" {
  tab = gone_live(overrunning_guest(1), rung: 7, after: 5500ms)
  tab.close()
  wait(1h)
  reopened = open_tab("/")
  expect clocks(reopened) == ["54:25", "0:15"]
  wait(2500ms)
  expect clocks(reopened) == ["54:27", "0:13"]
}

test "no sums show while the clock runs, until she asks for them" {
  tab = gone_live(overrunning_guest(2), rung: 7)
  for _ in 0..52 {
    expect tab.count(css(".sum")) == 0
    wait(1s)
  }

  tab.click("Show a hint")
  expect tab.count(css(".sum")) == 4
}

test "a problem that another tab has put on air keeps its own clock, even with the same gap" {
  tab = gone_live(overrunning_guest(1), rung: 7, after: 5500ms)

  // One more song of 2:00 brings everything else forward by that much.
  sample = overrunning_guest(1)
  after = sample.problem.after + [song("Encore", 120)]
  replan = Problem { ..sample.replans[0], after }
  var drill = Drill(Round(Problem { ..sample.problem, after }, replans: [replan], notice: 20))
  drill.make(:go_live)
  save(tab, drill)
  wait(2500ms)
  expect clocks(tab) == ["52:22", "0:18"]
}
