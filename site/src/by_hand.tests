// A presenter who knows only what the page shows her, and who shares no arithmetic with it. This
// imports nothing from rules/, so that a mistake there can't hide.
import test_tabs { BrowserTab, css }
import ./presenter { answer, hear_the_guest_out, pick, swap_to }

// The first time that's written in the text, in seconds.
fn first_time(text: Str) -> Int {
  colon = text.find(':') else panic("there's a time in it")
  digits =
    text[max(colon - 2, 0)..colon + 3].replace(":", "").trim().to_int() else panic("it's digits")
  digits / 100 * 60 + digits % 100
}

pub fn clock_text(seconds: Int) -> Text { "{seconds / 60}:{(seconds % 60).zero_pad(2)}" }

fn total(tab: BrowserTab, selector: Str) -> Int {
  tab.texts(css(selector)).sum(text => first_time(text))
}

pub fn crossfades(tab: BrowserTab) -> Int {
  tab.texts(css(".name small")).sum(text => first_time(text.strip_prefix("Crossfade:") else "0:00"))
}

fn swap_to_shortest(tab: BrowserTab) {
  shortest = tab.texts(css(".songs strong")).min() else panic("a rescue has spares")
  tab.click(css(".songs strong", text: shortest))
}

// Answers the problem on the page. If she adds the crossfades, she's out by twice their length.
pub fn present(tab: BrowserTab, adds_crossfades: Bool = false) {
  hear_the_guest_out(tab)
  if tab.is_visible("Drop the trail") { swap_to_shortest(tab) }
  listed = total(tab, ".item:not(.slot) .length")
  to_play = if adds_crossfades { listed + crossfades(tab) } else { listed - crossfades(tab) }
  gap = 3600 - to_play - total(tab, ".prose")
  give(tab, if tab.is_visible("Start at") { 3600 - to_play } else { gap })
}

// Types the time that her sums came to, or picks a song of that length.
pub fn give(tab: BrowserTab, time: Int) {
  lengths = tab.texts(css(".crate strong")).map(text => first_time(text))
  if lengths.is_empty() { return answer(tab, clock_text(time)) }

  position =
    lengths.find_where(length => time - 2 <= length <= time) else panic("no song suits her sums")
  pick(tab, tab.texts(css(".crate b"))[position])
}

// Does a sum such as "3:35 + 0:12 − 0:04 = ?".
pub fn add_up(line: Str) -> Int {
  terms = line.cut('=').0.replace("+ ", "").replace("− ", "-")
  terms.words().list().sum(term => if term.strip_prefix("-") is some(time) {
    -first_time(time)
  } else {
    first_time(term)
  })
}
