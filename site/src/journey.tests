// A presenter who knows only what the page shows her, and who shares no arithmetic with it.
import test_tabs { BrowserTab, css, open_tab, wait }
import ./presenter { answer, headline, pick }

with test_tabs

// The first time that's written in the text, in seconds.
fn first_time(text: Str) -> Int {
  colon = text.find(':') else panic("there's a time in it")
  digits =
    text[max(colon - 2, 0)..colon + 3].replace(":", "").trim().to_int() else panic("it's digits")
  digits / 100 * 60 + digits % 100
}

fn clock_text(seconds: Int) -> Text { "{seconds / 60}:{(seconds % 60).zero_pad(2)}" }

fn total(tab: BrowserTab, selector: Str) -> Int {
  tab.texts(css(selector)).sum(text => first_time(text))
}

fn crossfades(tab: BrowserTab) -> Int {
  tab.texts(css(".name small")).sum(text => first_time(text.strip_prefix("Crossfade:") else "0:00"))
}

// Answers the problem on the page. If she adds the crossfades, she's out by twice their length.
fn present(tab: BrowserTab, adds_crossfades: Bool = false) {
  if tab.is_visible("Go live") {
    tab.click("Go live")
    wait(15s)
  }

  listed = total(tab, ".item:not(.slot) .length")
  to_play = if adds_crossfades { listed + crossfades(tab) } else { listed - crossfades(tab) }
  gap = 3600 - to_play - total(tab, ".prose")
  if tab.is_visible("Start at") { return answer(tab, clock_text(3600 - to_play)) }
  if tab.is_visible("Talk for") { return answer(tab, clock_text(gap)) }

  lengths = tab.texts(css(".crate strong")).map(text => first_time(text))
  position =
    lengths.find_where(length => gap - 2 <= length <= gap) else panic("no song suits her sums")
  pick(tab, tab.texts(css(".crate b"))[position])
}

fn move_on(tab: BrowserTab) {
  if tab.is_visible("Next problem") { return tab.click("Next problem") }
  tab.click("See your habits")
  tab.click("Start the next shift")
}

test "correct sums take her to the top of the ladder, and keep her there" {
  set_time_limit(120s)
  tab = open_tab("/")
  for solved in 1..=24 {
    present(tab)
    expect headline(tab).starts_with("Show finishes")
    expect tab.count(css(".climbed")) == min(solved, 15)
    move_on(tab)
  }

  expect tab.is_visible("Level 5 of 5") and tab.is_visible("Problem 5 of 10")
}

test "a presenter who adds crossfades gets nothing else until she stops" {
  set_time_limit(120s)
  tab = open_tab("/")
  while crossfades(tab) == 0 or tab.count(css(".crate")) > 0 {
    present(tab)
    move_on(tab)
  }

  for _ in 0..4 {
    present(tab, adds_crossfades: true)
    expect tab.texts(css(".lesson h3")) == ["The added crossfade"]
    move_on(tab)
    present(tab)
    expect tab.texts(css(".practice li")) == ["The added crossfade 1 to solve"]
    move_on(tab)
  }

  present(tab)
  expect tab.count(css(".practice li")) == 0
}
