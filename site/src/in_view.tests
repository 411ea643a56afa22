// She sees her answer play out without scrolling. These measure the page in Chromium.
import json
import test_tabs { BrowserTab, css, open_blank_tab, wait }
import ./presenter { save }
import ./rules/dealer { Order }
import ./rules/drill { Drill }
import ./rules/problem { Question }
import ./rules/round { Round }
import ./rules/samples { afternoon_rescue }

with test_tabs

fn on_touch_screen(drill: Drill, width: Int, height: Int) -> BrowserTab {
  tab = open_blank_tab()
  tab.add_touch_screen()
  tab.resize(width, height)
  save(tab, drill)
  tab.visit("/")
  tab.set_frame_rate(4)
  tab
}

// The page scrolls by whole pixels, so an edge may be out by part of one.
fn is_in_view(tab: BrowserTab, selector: Str, height: Int) -> Bool {
  tab.bounding_boxes(css(selector))
    .all(box => box.y > -1.0 and box.y + box.height < F64(height + 1))
}

const ending = ".item:last-child .bar, .annotation p"

test "on a phone, a rescue plays out in view, and again after Replay" {
  set_time_limit(120s)
  (width, height) = each((390, 664), (360, 640), (375, 553))
  tab = on_touch_screen(Drill(afternoon_rescue(), rung: 7), width, height)
  tab.tap("Go live")
  wait(5s)
  tab.tap(css(".songs strong", text: "2:40"))
  tab.type("Talk for", "0.59")
  for button in ["Play it out", "Replay"] {
    tab.tap(button)
    wait(1s)
    expect tab.count(css(".playhead")) == 1 and is_in_view(tab, ".bar", height)
    wait(5s)
    expect tab.texts(css(".annotation strong")) == ["0:12 chopped"]
    expect is_in_view(tab, ending, height)
  }
}

test "on a phone, running out of time plays out in view" {
  set_time_limit(120s)
  (width, height) = each((390, 664), (360, 640), (375, 553))
  tab = on_touch_screen(Drill(afternoon_rescue(), rung: 7), width, height)
  tab.tap("Go live")
  wait(76s)
  expect tab.count(css(".playhead")) == 1 and is_in_view(tab, ".bar", height)
  wait(5s)
  expect tab.texts(css(".annotation strong")) == ["0:17 chopped"]
  expect is_in_view(tab, ending, height)
}

// All of the chart shows, or else as much of its end as there's room for.
fn expect_chart_in_view(tab: BrowserTab, height: Int) {
  plot = tab.bounding_box(css(".plot"))
  if plot.height <= F64(height) {
    expect is_in_view(tab, ".plot", height)
  } else {
    expect (plot.y + plot.height - F64(height)).abs() < 2.0
  }
}

fn await_verdict(tab: BrowserTab, height: Int) {
  while tab.count(css(".review")) == 0 {
    expect_chart_in_view(tab, height)
    wait(1s)
  }

  expect_chart_in_view(tab, height)
  expect is_in_view(tab, ending, height) and tab.is_focused("Next problem")
}

// Level five has the tallest charts.
fn at_breakfast(question: Question, width: Int, height: Int) -> BrowserTab {
  plans = dealer.deal(Order { level: :breakfast, question, focus: :trail }, 4)
  round = Round(plans[0], replans: plans[1..], notice: 14)
  tab = on_touch_screen(Drill(round, rung: 13), width, height)
  if tab.is_visible("Go live") { tab.tap("Go live") }
  wait(13s)
  tab
}

test "whatever the question and the screen, the chart is in view from her answer to its verdict" {
  set_time_limit(120s)
  question = each(Question.start, Question.talk, Question.pick, Question.rescue)
  (width, height) = each((360, 550), (390, 844), (1000, 550))
  tab = at_breakfast(question, width, height)
  tab.set_reduced_motion(each(false, true))
  if question == :pick {
    tab.tap(css(".crate li:last-child button"))
  } else {
    tab.type(css("#answer"), if question == :start { "59.00" } else { "3.00" })
    tab.tap("Play it out")
  }

  await_verdict(tab, height)
  tab.tap("Replay")
  await_verdict(tab, height)
  wait(1s)
  tab.tap("Replay")
  wait(1s)
  tab.tap("Skip to the news")
  await_verdict(tab, height)
}

test "wherever she has scrolled to, the chart comes into view when time runs out" {
  set_time_limit(120s)
  tab = at_breakfast(each(Question.pick, Question.rescue), 360, 550)
  tab.set_reduced_motion(each(false, true))
  tab.scroll_by(css(".time-form, .crate"), 0.0, each(-3000.0, 3000.0))
  while tab.count(css("[role=timer]")) == 1 { wait(2s) }
  await_verdict(tab, 550)
}

test "the top of the chart comes into view once a phone's keyboard has made room for it" {
  set_time_limit(120s)
  tab = on_touch_screen(Drill(afternoon_rescue(), rung: 7), 390, 330)
  tab.tap("Go live")
  wait(5s)
  tab.type("Talk for", "0.59")
  tab.press("enter")
  wait(300ms)
  tab.resize(390, 664)
  wait(300ms)
  expect tab.count(css(".playhead")) == 1
  await_verdict(tab, 664)
}

// The verdict's words may take another line than the question's, which is no scroll. If they're
// above the screen, the browser scrolls by that line to keep the chart still.
fn expect_no_scroll(tab: BrowserTab, steps: fn()) {
  before = tab.bounding_boxes(css(".masthead, .plot"))
  steps()
  after = tab.bounding_boxes(css(".masthead, .plot"))
  expect after[0].y == before[0].y or (after[1].y - before[1].y).abs() < 1.0
}

test "a chart that's in view stays still, even if the buttons below it aren't" {
  set_time_limit(120s)
  (width, height) = each((390, 844), (1280, 650), (1280, 800))
  tab = on_touch_screen(Drill(afternoon_rescue(), rung: 7), width, height)
  tab.set_reduced_motion(each(false, true))
  tab.tap("Go live")
  wait(70s)

  // Time runs out as she looks at the chart, with only its note's room below it.
  plot = tab.bounding_box(css(".plot"))
  tab.scroll_by(css(".time-form"), 0.0, plot.y + plot.height + 100.0 - F64(height))
  wait(1s)
  expect_no_scroll(tab, () => wait(5s))
  expect_no_scroll(tab, () => await_verdict(tab, height))
}

test "the chart stays still when Replay takes the lesson from under it" {
  set_time_limit(120s)
  tab = on_touch_screen(Drill(afternoon_rescue(), rung: 7), 1280, 800)
  tab.tap("Go live")
  wait(81s)
  tab.scroll_by(css(".plot"), 0.0, tab.bounding_box(css(".plot")).y - 50.0)
  wait(1s)
  expect_no_scroll(tab, () => tab.tap("Replay"))
  expect_no_scroll(tab, () => await_verdict(tab, 800))
}
