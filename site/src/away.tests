// The clock runs only while some tab is showing the page. test/away.mjs tries Back and freezing.
import random
import test_tabs { BrowserTab, css, open_tab, wait }
import ./presenter { answer, gone_live, rungs_climbed, swap_to, time_left, verdict }
import ./rules/drill { Drill }
import ./rules/samples { afternoon_guest, afternoon_rescue }
import ./rules/timing { read_length }

with test_tabs

test "the clock stands still while the tab is hidden, and then runs on" {
  tab = gone_live(afternoon_rescue(), rung: 7, after: 2500ms)
  tab.hide()
  wait(80s)
  tab.show()
  expect time_left(tab) == "1:13"
  wait(3s)
  expect time_left(tab) == "1:10"
  swap_to(tab, "Short")
  answer(tab, "0:47")
  expect tab.is_visible("Out at 60:00") and rungs_climbed(tab) == 8
}

test "with two tabs, she's out of time once either has shown the page for 75 seconds" {
  tab = gone_live(afternoon_rescue(), rung: 7)
  open_tab("/").hide()
  wait(30500ms)
  expect time_left(tab) == "0:45"
  if each(false, true) {
    tab.hide()
    wait(20s)
    tab.show()
  }

  wait(44300ms)
  expect time_left(tab) == "0:01"
  wait(400ms)
  expect tab.is_visible("Skip to the news")
  wait(5s)
  expect tab.is_visible("Out of time") and rungs_climbed(tab) == 6
}

test "the clock runs on behind the question about starting over" {
  tab = gone_live(afternoon_rescue(), rung: 7)
  tab.click("Start over")
  wait(10500ms)
  tab.click("Cancel")
  expect time_left(tab) == "1:05"
}

type Presence = showing | hidden | closed

fn seconds_spent(tab: BrowserTab) -> Int {
  75 - (read_length(time_left(tab)) else panic("the problem is still open"))
}

test "however her tabs come and go, the clock runs just while one is showing" {
  set_time_limit(120s)
  var rng = random.new(each(0..12))
  var tabs = [gone_live(afternoon_rescue(), rung: 7), open_tab("/")]
  var presences = [Presence.showing, Presence.showing]
  var shown = 0

  // A third tab is never shown, and only reads the clock.
  watcher = open_tab("/")
  watcher.hide()
  for _ in 0..14 {
    // One of her two tabs changes, and then things stay that way for some seconds.
    (at, presence, seconds) = (rng.below(2), Presence.all[rng.below(3)], rng.between(0, 5))
    if presences[at] == :closed { tabs[at] = open_tab("/") }
    presences[at] = presence
    match presence {
      :showing => tabs[at].show()
      :hidden => tabs[at].hide()
      :closed => tabs[at].close()
    }

    before = seconds_spent(watcher)
    wait(1s * seconds)
    spent = seconds_spent(watcher)
    if presences.has(:showing) {
      shown += seconds
      expect spent - before >= seconds - 1 and spent <= shown
    } else {
      expect spent == before
    }
  }
}

test "glances at the page add up, and the moments between them don't" {
  tab = gone_live(afternoon_rescue(), rung: 7)
  away = each(300ms, 5s)
  for _ in 0..15 {
    wait(700ms)
    tab.hide()
    wait(away)
    tab.show()
  }

  expect time_left(tab) == "1:05"
}

test "her three seconds after an overrun don't pass while the tab is hidden" {
  tab = gone_live(afternoon_guest(), rung: 7, after: 1500ms)
  tab.hide()
  wait(1m)
  tab.show()
  if each(false, true) {
    answer(tab, "2:21")
    expect tab.is_visible("The plan changed just as you answered, so that wasn't marked.")
    expect time_left(tab) == "1:14" and rungs_climbed(tab) == 7
  }

  answer(tab, "2:55")
  expect verdict(tab) == [
    "1:10 chopped",
    "The forgotten ident",
    "The forgotten trail",
    "The forgotten ident 2 to solve",
    "The forgotten trail 2 to solve",
  ]
  expect tab.has_text(css(".late-change"), "on the old plan, where you'd have had 0:34 chopped.")
  expect rungs_climbed(tab) == 6
}
