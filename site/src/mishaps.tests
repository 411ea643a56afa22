// Slips of the hand and failures of the browser, none of which should cost her a problem.
import test_tabs { css, open_tab, wait }
import ./by_hand { present }
import ./presenter { answer, headline, open_drill, open_problem, saved_text }
import ./rules/dealer { Order }
import ./rules/drill { Drill }
import ./rules/round { Round }
import ./rules/samples { how_long_to_talk, overrunning_guest, when_to_start }
import ./rules/problem

with test_tabs

test "a double click on Next doesn't play the song that appears under the pointer" {
  var songs_under_pointer = 0
  for after in [how_long_to_talk().after, how_long_to_talk().after[..1]] {
    tab = open_problem(problem.Problem { question: :talk, gap: 138, after }, rung: 3)
    answer(tab, "2:18")
    button = tab.bounding_box("Next problem")
    tab.double_click("Next problem")
    expect tab.is_visible("Problem 2 of 10") and tab.is_visible("Show a hint")
    songs_under_pointer += tab.bounding_boxes(css(".crate button"))
      .count(song => song.overlaps(button))
  }

  expect songs_under_pointer > 0
}

test "the songs stay where they are when a second overrun is announced" {
  plans = dealer.deal(Order { level: :breakfast, question: :pick }, 4)
  for width in [1280, 375] {
    tab = open_drill(Drill(Round(plans[0], replans: plans[1..], notice: 14)))
    tab.resize(width, 1400)
    tab.click("Go live")
    before = tab.bounding_box(css(".crate"))
    wait(10s)
    expect tab.count(css(".kind-overrun")) == 2
    expect tab.bounding_box(css(".crate")) == before
    tab.close()
  }
}

test "holding Enter doesn't run past the verdict" {
  tab = open_problem(when_to_start())
  tab.type("Start at", "56:57")
  tab.key_down("enter")
  for _ in 0..5 { tab.key_repeat("enter") }
  tab.key_up("enter")
  wait(5s)
  expect headline(tab) == "News cuts off the last 40 seconds"
}

test "the drill goes on if the browser can't save it" {
  tab = open_problem(when_to_start())
  tab.set_storage_full(true)
  tab.click("Show a hint")
  expect tab.has_text(css(".desk [role=alert]"), "so this problem has none. The next one will.")
  answer(tab, "56:17")
  expect tab.is_visible("2 more like that to reach Weekends.")

  tab.click("Next problem")
  tab.click("Show a hint")
  present(tab)
  expect tab.is_visible("That fits. You had a hint, so your level stays where it is.")
}

test "a saved problem that has no answer isn't served" {
  tab = open_problem(how_long_to_talk())
  saved = saved_text(tab)
  tab.store(:local, "drill", saved.replace(`"question":"talk"`, `"question":"pick"`))
  tab.reload()
  expect headline(tab) == "When must the final track start?"
}

test "a saved overrun that would leave her no time isn't served" {
  tab = open_drill(Drill(overrunning_guest(1)))
  expect tab.is_visible("Go live")
  saved = saved_text(tab)
  tab.store(:local, "drill", saved.replace(`"notice":20`, `"notice":0`))
  tab.reload()
  expect headline(tab) == "When must the final track start?"
}

test "a run of random clicks, typing and reloads doesn't break the page" {
  set_time_limit(120s)
  open_tab("/").run_random_steps(150)
}
