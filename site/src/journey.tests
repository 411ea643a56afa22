// A presenter who knows only what the page shows her, and who shares no arithmetic with it.
import test_tabs { BrowserTab, css, open_tab, wait }
import ./presenter { answer, headline, open_problem, pick, swap_to }
import ./rules/level { Rung }
import ./rules/samples { when_to_start }

with test_tabs

// The first time that's written in the text, in seconds.
fn first_time(text: Str) -> Int {
  colon = text.find(':') else panic("there's a time in it")
  digits =
    text[max(colon - 2, 0)..colon + 3].replace(":", "").trim().to_int() else panic("it's digits")
  digits / 100 * 60 + digits % 100
}

fn clock_text(seconds: Int) -> Text { "{seconds / 60}:{(seconds % 60).zero_pad(2)}" }

fn total(tab: BrowserTab, selector: Str) -> Int {
  tab.texts(css(selector)).sum(text => first_time(text))
}

fn crossfades(tab: BrowserTab) -> Int {
  tab.texts(css(".name small")).sum(text => first_time(text.strip_prefix("Crossfade:") else "0:00"))
}

pub fn hear_the_guest_out(tab: BrowserTab) {
  if not tab.is_visible("Go live") { return }
  tab.click("Go live")
  wait(15s)
}

fn swap_to_shortest(tab: BrowserTab) {
  shortest = tab.texts(css(".songs strong")).min() else panic("a rescue has spares")
  tab.click(css(".songs strong", text: shortest))
}

// Answers the problem on the page. If she adds the crossfades, she's out by twice their length.
pub fn present(tab: BrowserTab, adds_crossfades: Bool = false) {
  hear_the_guest_out(tab)
  if tab.is_visible("Drop the trail") { swap_to_shortest(tab) }
  listed = total(tab, ".item:not(.slot) .length")
  to_play = if adds_crossfades { listed + crossfades(tab) } else { listed - crossfades(tab) }
  gap = 3600 - to_play - total(tab, ".prose")
  give(tab, if tab.is_visible("Start at") { 3600 - to_play } else { gap })
}

// Types the time that her sums came to, or picks a song of that length.
fn give(tab: BrowserTab, time: Int) {
  lengths = tab.texts(css(".crate strong")).map(text => first_time(text))
  if lengths.is_empty() { return answer(tab, clock_text(time)) }

  position =
    lengths.find_where(length => time - 2 <= length <= time) else panic("no song suits her sums")
  pick(tab, tab.texts(css(".crate b"))[position])
}

pub fn move_on(tab: BrowserTab) {
  if tab.is_visible("Next problem") { return tab.click("Next problem") }
  tab.click("See your habits")
  tab.click("Start the next shift")
}

test "correct sums take her to the top of the ladder, and keep her there" {
  set_time_limit(120s)
  tab = open_tab("/")
  for solved in 1..=24 {
    present(tab)
    expect headline(tab).starts_with("Show finishes")
    expect tab.count(css(".climbed")) == min(solved, 15)
    move_on(tab)
  }

  expect tab.is_visible("Level 5 of 5") and tab.is_visible("Problem 5 of 10")
}

test "a presenter who adds crossfades gets nothing else until she stops" {
  set_time_limit(120s)
  tab = open_tab("/")
  while crossfades(tab) == 0 or tab.count(css(".crate")) > 0 {
    present(tab)
    move_on(tab)
  }

  for _ in 0..4 {
    present(tab, adds_crossfades: true)
    expect tab.texts(css(".lesson h3")) == ["The added crossfade"]
    move_on(tab)
    present(tab)
    expect tab.texts(css(".practice li")) == ["The added crossfade 1 to solve"]
    move_on(tab)
  }

  present(tab)
  expect tab.count(css(".practice li")) == 0
}

// Does a sum such as "3:35 + 0:12 − 0:04 = ?".
fn add_up(line: Str) -> Int {
  terms = line.cut('=').0.replace("+ ", "").replace("− ", "-")
  terms.words().list().sum(term => if term.strip_prefix("-") is some(time) {
    -first_time(time)
  } else {
    first_time(term)
  })
}

test "at every level, doing the hint's sum gives a fit that leaves her where she was" {
  set_time_limit(120s)
  rung: Rung = each(2, 5, 8, 11, 14)
  tab = open_problem(when_to_start(), rung)
  for _ in 0..4 {
    hear_the_guest_out(tab)
    expect tab.count(css(".sum")) == 0
    tab.click("Show a hint")
    hint = tab.texts(css(".hint .sum"))
    reached = add_up(hint[hint.size - 1])
    for advice in tab.texts(css(".hint p")) {
      named = advice.cut_text("keep the trail and swap to “").1 else panic("it names a spare")
      swap_to(tab, named.cut_text("”").0)
    }

    give(tab, reached)
    expect headline(tab).starts_with("Show finishes") and tab.count(css(".climbed")) == rung

    worked = tab.texts(css(".correct .sum"))
    expect worked == hint.map(line => line.replace("?", clock_text(reached)))
    expect worked.all(line => line.ends_with("= {clock_text(add_up(line))}"))
    move_on(tab)
  }
}
