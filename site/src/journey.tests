// Runs of problems, solved by a presenter who does her own sums.
import test_tabs { BrowserTab, css, open_tab, wait }
import ./by_hand { add_up, clock_text, crossfades, give, present }
import ./presenter { headline, hear_the_guest_out, move_on, open_problem, rungs_climbed, swap_to }
import ./rules/level { Rung }
import ./rules/samples { when_to_start }

with test_tabs

test "correct sums take her to the top of the ladder, and keep her there" {
  set_time_limit(120s)
  tab = open_tab("/")
  for solved in 1..=24 {
    present(tab)
    expect headline(tab).starts_with("Show finishes")
    expect rungs_climbed(tab) == min(solved, 15)
    move_on(tab)
  }

  expect tab.is_visible("Level 5 of 5") and tab.is_visible("Problem 5 of 10")
}

test "a presenter who adds crossfades gets nothing else until she stops" {
  set_time_limit(120s)
  tab = open_tab("/")
  while crossfades(tab) == 0 or tab.count(css(".crate")) > 0 {
    present(tab)
    move_on(tab)
  }

  for _ in 0..4 {
    present(tab, adds_crossfades: true)
    expect tab.texts(css(".lesson h3")) == ["The added crossfade"]
    move_on(tab)
    present(tab)
    expect tab.texts(css(".practice li")) == ["The added crossfade 1 to solve"]
    move_on(tab)
  }

  present(tab)
  expect tab.count(css(".practice li")) == 0
}

test "at every level, doing the hint's sum gives a fit that leaves her where she was" {
  set_time_limit(120s)
  rung: Rung = each(2, 5, 8, 11, 14)
  tab = open_problem(when_to_start(), rung)
  for _ in 0..4 {
    hear_the_guest_out(tab)
    expect tab.count(css(".sum")) == 0
    tab.click("Show a hint")
    hint = tab.texts(css(".hint .sum"))
    reached = add_up(hint[hint.size - 1])
    for advice in tab.texts(css(".hint p")) {
      named = advice.cut_text("keep the trail and swap to “").1 else panic("it names a spare")
      swap_to(tab, named.cut_text("”").0)
    }

    give(tab, reached)
    expect headline(tab).starts_with("Show finishes") and rungs_climbed(tab) == rung

    worked = tab.texts(css(".correct .sum"))
    expect worked == hint.map(line => line.replace("?", clock_text(reached)))
    expect worked.all(line => line.ends_with("= {clock_text(add_up(line))}"))
    move_on(tab)
  }
}
