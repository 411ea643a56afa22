// What a presenter does at the page, for the page tests to share.
import json
import test_tabs { BrowserTab, css, open_tab }
import ./rules/drill { Drill }
import ./rules/level { Rung }
import ./rules/problem { Problem }
import ./rules/round { Round }

pub fn open_saved(text: Str) -> BrowserTab {
  tab = open_tab("/")
  tab.store(:local, "drill", text)
  tab.reload()
  tab
}

pub fn open_drill(drill: Drill) -> BrowserTab { open_saved(json.encode(drill)) }

pub fn open_problem(problem: Problem, rung: Rung = 0) -> BrowserTab {
  open_drill(Drill(Round(problem), rung))
}

pub fn answer(tab: BrowserTab, time: Str) {
  tab.type(css("#answer"), time)
  tab.click("Play it out")
  skip_playback(tab)
}

pub fn pick(tab: BrowserTab, title: Str) {
  tab.click(css(".crate b", text: title))
  skip_playback(tab)
}

pub fn swap_to(tab: BrowserTab, title: Str) { tab.click(css(".songs cite", text: title)) }

fn skip_playback(tab: BrowserTab) {
  if tab.is_visible("Skip to the news") { tab.click("Skip to the news") }
}

pub fn headline(tab: BrowserTab) -> Text { tab.texts(css(".headline")).join("|") }
