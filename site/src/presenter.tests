// What a presenter does and sees at the page, for the page tests to share. The sums that she does
// for herself are in by_hand.tests, away from the rules that they check.
import json
import test_tabs { BrowserTab, css, open_tab, wait }
import ./rules/drill { Drill }
import ./rules/level { Rung }
import ./rules/problem { Problem }
import ./rules/round { Round }

// Opening the page

pub fn open_saved(text: Str) -> BrowserTab {
  tab = open_tab("/")
  tab.store(:local, "drill", text)
  tab.reload()
  tab
}

pub fn open_drill(drill: Drill) -> BrowserTab { open_saved(json.encode(drill)) }

pub fn open_problem(problem: Problem, rung: Rung = 0) -> BrowserTab {
  open_drill(Drill(Round(problem), rung))
}

// An odd half second in `after` puts her between two ticks of the clock.
pub fn gone_live(round: Round, rung: Rung = 0, after: Duration = 0s) -> BrowserTab {
  tab = open_drill(Drill(round, rung))
  tab.click("Go live")
  wait(after)
  tab
}

// What she does

pub fn hear_the_guest_out(tab: BrowserTab) {
  if not tab.is_visible("Go live") { return }
  tab.click("Go live")
  wait(15s)
}

pub fn swap_to(tab: BrowserTab, title: Str) { tab.click(css(".songs cite", text: title)) }

pub fn answer(tab: BrowserTab, time: Str) {
  tab.type(css("#answer"), time)
  tab.click("Play it out")
  skip_playback(tab)
}

pub fn pick(tab: BrowserTab, title: Str) {
  tab.click(css(".crate b", text: title))
  skip_playback(tab)
}

fn skip_playback(tab: BrowserTab) {
  if tab.is_visible("Skip to the news") { tab.click("Skip to the news") }
}

pub fn move_on(tab: BrowserTab) {
  if tab.is_visible("Next problem") { return tab.click("Next problem") }
  tab.click("See your habits")
  tab.click("Start the next shift")
}

// What she sees

pub fn headline(tab: BrowserTab) -> Text { tab.texts(css(".headline")).join("|") }

pub fn time_left(tab: BrowserTab) -> Text { tab.texts(css("[role=timer] b")).join("|") }

pub fn rungs_climbed(tab: BrowserTab) -> Int { tab.count(css(".climbed")) }

// The chart's note, the lesson's headings, and what she has to practice.
pub fn verdict(tab: BrowserTab) -> List<Text> {
  tab.texts(css(".annotation strong, .lesson h3, .practice li"))
}

// What's saved, and what another tab may do to it

pub fn saved_text(tab: BrowserTab) -> Text {
  tab.stored(:local, "drill") else panic("the drill is saved")
}

pub fn saved_drill(tab: BrowserTab) -> Drill {
  json.try_decode<Drill>(saved_text(tab)) else panic("it can be read")
}

pub fn save(tab: BrowserTab, drill: Drill) { tab.store(:local, "drill", json.encode(drill)) }

// Saves a drill as another tab would while this one was frozen, so that it doesn't hear of it.
pub fn save_unheard(tab: BrowserTab, drill: Drill) {
  tab.store(:local, "drill", json.encode(drill), is_heard: false)
}

// She fits this many problems, and the one after them is dealt.
pub fn after_fits(take drill: Drill, count: Int) -> Drill {
  drill.deal_next(count)
  for seed in 0..count {
    drill.make(:go_live)
    drill.make(:answer(drill.round.problem.solution()))
    drill.deal_next(seed)
  }

  drill
}

// This is much quicker than fitting them at the page.
pub fn fit_elsewhere(tab: BrowserTab, count: Int) { save(tab, after_fits(saved_drill(tab), count)) }
