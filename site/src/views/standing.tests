import test_tabs { BrowserTab, css, open_tab, wait }
import ../by_hand { present }
import ../presenter {
  answer, gone_live, move_on, open_drill, open_problem, rungs_climbed, save_unheard,
}
import ../rules/round { Round }
import ../rules/samples { afternoon_guest, when_to_start }

with test_tabs

fn place(tab: BrowserTab) -> (Text, Int) {
  (tab.texts(css(".ladder [aria-current=true] b")).join("|"), rungs_climbed(tab))
}

test "an unaided fit climbs a rung, and the third is a promotion" {
  tab = open_problem(when_to_start(), rung: 3)
  answer(tab, "56:17")
  expect place(tab) == ("Weekends", 4) and tab.is_visible("2 more like that to reach Afternoons.")

  promoted = open_problem(when_to_start(), rung: 2)
  answer(promoted, "56:17")
  expect place(promoted) == ("Weekends", 3) and promoted.is_visible("Level 2 of 5")
  expect promoted.is_visible("Promoted to Weekends! Crossfades and trails.")
}

test "a hint isn't forgotten by a reload" {
  tab = open_problem(when_to_start(), rung: 2)
  tab.click("Show a hint")
  tab.reload()
  answer(tab, "56:17")
  expect tab.is_visible("That fits. You had a hint, so your level stays where it is.")
  expect place(tab) == ("Overnights", 2)
}

test "a hint that's read in another tab counts in this one" {
  tab = open_problem(when_to_start(), rung: 2)
  open_tab("/").click("Show a hint")
  answer(tab, "56:17")
  expect place(tab) == ("Overnights", 2)
}

test "a hint counts in a tab that slept through it" {
  var drill = Drill(Round(when_to_start()), rung: 2)
  tab = open_drill(drill)
  drill.make(:ask_for_hint)
  save_unheard(tab, drill)
  expect tab.is_visible("Show a hint")
  answer(tab, "56:17")
  expect tab.is_visible("That fits. You had a hint, so your level stays where it is.")
  expect place(tab) == ("Overnights", 2)
}

test "a tab that slept through a miss gives her no second try" {
  var drill = Drill(Round(when_to_start()), rung: 2)
  tab = open_drill(drill)
  drill.make(:answer(:time(55 * 60)))
  has_moved_on = each(false, true)
  if has_moved_on { drill.deal_next(1) }
  save_unheard(tab, drill)
  answer(tab, "56:17")
  expect place(tab) == ("Overnights", 1) and tab.is_visible("Show a hint") == has_moved_on
}

test "a slip goes on the practice list, and the next problem has the same trap" {
  tab = open_problem(when_to_start())
  answer(tab, "56:09")
  expect tab.texts(css(".practice li")) == ["The added crossfade 2 to solve"]
  tab.click("Next problem")
  expect tab.has_text(css(".chart"), "Crossfade: comes in")
}

test "the last rung is the top, and not another promotion" {
  tab = open_problem(when_to_start(), rung: 14)
  answer(tab, "56:17")
  expect tab.is_visible("You're at the top of the ladder. The breakfast show is yours.")
}

test "the cases of two slips take turns" {
  set_time_limit(120s)
  tab = gone_live(afternoon_guest(), rung: 7, after: 5s)
  answer(tab, "2:19")
  expect tab.texts(css(".practice li"))
    == ["The forgotten ident 2 to solve", "The forgotten trail 2 to solve"]

  after_each_fit: List<List<Text>> = [
    ["The forgotten trail 2 to solve", "The forgotten ident 1 to solve"],
    ["The forgotten ident 1 to solve", "The forgotten trail 1 to solve"],
    ["The forgotten trail 1 to solve"],
    [],
  ]
  for left in after_each_fit {
    move_on(tab)
    present(tab)
    expect tab.texts(css(".practice li")) == left
  }
}
