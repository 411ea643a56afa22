// The problem that she missed, as it comes back to close the shift.
import json
import test_tabs { BrowserTab, css, open_tab, wait }
import ./by_hand { present }
import ./presenter {
  after_fits, answer, fit_elsewhere, gone_live, headline, hear_the_guest_out, move_on, open_drill,
  open_problem, rungs_climbed, save_unheard, saved_drill, swap_to, time_left, verdict,
}
import ./rules/drill { Drill }
import ./rules/round { Move, Round }
import ./rules/samples { afternoon_rescue, breakfast_guest, song_and_ident }

with test_tabs

fn heading(tab: BrowserTab) -> Text { tab.texts(css("#question")).join("|") }

// All that's shown of the problem, apart from its number.
fn problem_shown(tab: BrowserTab) -> List<Text> {
  tab.texts(css(".headline, .prose, .chart, .changes, .crate, .talkback, .time"))
}

fn after_missing_the_first() -> BrowserTab {
  tab = open_problem(song_and_ident())
  answer(tab, "56:16")
  expect verdict(tab) == ["0:12 chopped", "The forgotten ident", "The forgotten ident 2 to solve"]
  tab
}

test "her first problem comes back tenth, and a fit promotes her" {
  set_time_limit(120s)
  tab = after_missing_the_first()
  for _ in 2..=9 {
    move_on(tab)
    present(tab)
  }

  expect rungs_climbed(tab) == 8 and heading(tab) == "Problem 9 of 10"
  tab.click("Next problem")
  for _ in 0..2 {
    expect heading(tab) == "Problem 10 of 10 · Problem 1 again"
    expect tab.texts(css(".time")) == ["54:30"]
    expect tab.texts(css(".length")) == ["?", "3:44", "0:12"]
    expect tab.value("Start at") == "" and tab.count(css(".lesson, .sum, .annotation")) == 0
    tab.reload()
  }

  answer(tab, "56:04")
  expect tab.is_visible("Promoted to Drivetime! More songs, less time.")
  expect heading(tab) == "Problem 10 of 10 · Problem 1 again"
  tab.click("See your habits")
  expect tab.texts(css(".prose")) == ["You fitted 9 of 10 shows. Listeners lost 0:12 to the news."]
  expect tab.texts(css(".cause")) == ["The forgotten ident"] + List.filled(9, Text("Fitted"))
  tab.click("Start the next shift")
  expect heading(tab) == "Problem 1 of 10" and headline(tab) == "How long can you talk?"
}

test "a second miss costs a rung and brings two cases, and the problem doesn't come a third time" {
  tab = after_missing_the_first()
  fit_elsewhere(tab, 8)
  repeated = problem_shown(tab)
  answer(tab, "56:16")
  expect verdict(tab) == ["0:12 chopped", "The forgotten ident", "The forgotten ident 2 to solve"]
  expect rungs_climbed(tab) == 7
  tab.click("See your habits")
  expect tab.texts(css(".prose")) == ["You fitted 8 of 10 shows. Listeners lost 0:24 to the news."]
  tab.click("Start the next shift")
  expect tab.is_visible("Start at") and problem_shown(tab) != repeated
  fit_elsewhere(tab, 9)
  expect heading(tab) == "Problem 10 of 10" and problem_shown(tab) != repeated
}

test "it works off no case of the slip that she made in the ninth" {
  tab = after_missing_the_first()
  fit_elsewhere(tab, 7)
  ninth = saved_drill(tab).round.problem
  hear_the_guest_out(tab)
  answer(tab, "{ninth.gap / 60}:{(ninth.gap % 60).zero_pad(2)}")
  expect tab.texts(css(".practice li")) == ["The stale plan 2 to solve"] and rungs_climbed(tab) == 6
  tab.click("Next problem")
  expect heading(tab) == "Problem 10 of 10 · Problem 1 again"
  answer(tab, "56:04")
  expect tab.texts(css(".practice li")) == ["The stale plan 2 to solve"] and rungs_climbed(tab) == 7
  move_on(tab)
  present(tab)
  expect tab.texts(css(".practice li")) == ["The stale plan 1 to solve"]
}

test "after a miss in the ninth, she isn't promised the same kind of question" {
  tab = after_missing_the_first()
  fit_elsewhere(tab, 7)
  tab.click("Go live")
  wait(90s)
  expect tab.is_visible("Next, have another go at a problem that you missed earlier.")
}

test "nothing comes back from a shift that she ended early" {
  tab = after_missing_the_first()
  tab.click("End the shift")
  expect tab.has_text(css(".graphics"), "The traps in your last problem")
  tab.click("Start the next shift")
  fit_elsewhere(tab, 9)
  expect heading(tab) == "Problem 10 of 10" and not tab.is_visible("Low Tide")
}

test "a rescue comes back on standby, with the overrun and the time that it had at level three" {
  set_time_limit(120s)
  var tab = open_drill(Drill(afternoon_rescue(), rung: 6))
  on_standby = problem_shown(tab)
  tab.click("Go live")
  swap_to(tab, "Snug")
  wait(90s)
  expect tab.is_visible("Out of time")
  fit_elsewhere(tab, 8)
  if each(false, true) {
    tab.close()
    tab = open_tab("/")
  }

  expect tab.is_visible("Level 5 of 5") and heading(tab) == "Problem 10 of 10 · Problem 1 again"
  expect problem_shown(tab) == on_standby and tab.count(css(".kind-overrun")) == 0
  expect tab.is_checked("3:44 As planned Low Tide") and not tab.is_checked("Drop the trail")
  tab.click("Go live")
  expect time_left(tab) == "1:15"
  wait(74500ms)
  expect tab.texts(css(".kind-overrun .length, [role=timer] b")) == ["0:55", "0:01"]
  swap_to(tab, "Short")
  answer(tab, "0:47")
  expect tab.texts(css(".annotation strong")) == ["Out at 60:00"] and rungs_climbed(tab) == 15
  move_on(tab)
  expect headline(tab) == "Which song fits the gap?"
}

test "a problem whose hint she read comes back against the clock, and counts neither way" {
  set_time_limit(120s)
  tab = gone_live(breakfast_guest())
  tab.click("Show a hint")
  answer(tab, "9:00")
  fit_elsewhere(tab, 8)
  tab.reload()
  hear_the_guest_out(tab)
  expect tab.count(css(".kind-overrun")) == 2 and tab.is_visible("On air")
  expect tab.count(css(".hint")) == 0
  expect tab.has_text(css(".actions small"), "You had a hint the first time")
  if each(false, true) {
    tab.click("Show a hint")
    expect tab.count(css(".hint")) == 1 and tab.is_visible("Stopped")
  }

  (link, cause) = each(("1:22", "Fitted, after a hint"), ("9:00", "Unexplained"))
  answer(tab, link)
  expect rungs_climbed(tab) == 8
  tab.click("See your habits")
  expect tab.texts(css(".cause"))[9] == cause
}

test "a tab that slept since she first met the problem can't answer it or move on from it" {
  var drill = Drill(Round(song_and_ident()))
  had_answered = each(false, true)
  if had_answered { drill.make(:answer(:silence)) }
  tab = open_drill(drill)
  drill.make(:answer(:silence))
  drill = after_fits(drill, 8)
  if had_answered { drill.make(:answer(:silence)) }
  save_unheard(tab, drill)
  if had_answered { tab.click("Next problem") } else { answer(tab, "56:16") }
  expect heading(tab) == "Problem 10 of 10 · Problem 1 again"
  expect tab.is_visible(if had_answered { "See your habits" } else { "Show a hint" })
}

test "a tab that slept on air doesn't run down the clock of the problem that has come back" {
  set_time_limit(120s)
  var drill = Drill(afternoon_rescue(), rung: 6)
  drill.make(:go_live)
  tab = open_drill(drill)
  wait(60500ms)
  drill.make(:tick(3600))
  drill = after_fits(drill, 8)
  drill.make(:go_live)
  save_unheard(tab, drill)
  wait(6s)
  expect time_left(tab) == "1:10"
}

// The storage fills up with her first problem open after both overruns, or just missed.
test "no hint is given that a reload would forget before the problem came back" {
  set_time_limit(120s)
  var drill = Drill(breakfast_guest())
  for move in [Move.go_live, :tick(3600)] { drill.make(move) }
  tab = open_drill(drill)
  tab.set_storage_full(each(true, false))
  answer(tab, "9:00")
  tab.set_storage_full(true)
  for _ in 2..=9 {
    move_on(tab)
    present(tab)
  }

  tab.click("Next problem")
  tab.click("Go live")
  tab.click("Show a hint")
  expect heading(tab) == "Problem 10 of 10 · Problem 1 again" and tab.count(css(".hint")) == 0
  expect tab.has_text(css(".actions[role=alert]"), "so this problem has none. The next one will.")
}

test "if the ninth's hint is refused, she isn't promised one for the problem that comes back" {
  tab = after_missing_the_first()
  fit_elsewhere(tab, 7)
  tab.click("Go live")
  tab.set_storage_full(true)
  tab.click("Show a hint")
  expect tab.texts(css(".actions[role=alert]"))
    == ["This browser can't save that you've had a hint, so this problem has none."]
  present(tab)
  tab.click("Next problem")
  tab.click("Show a hint")
  expect tab.count(css(".hint")) == 0
}
