// She sees her answer play out without scrolling. These measure the page in Chromium.
import json
import test_tabs { BrowserTab, css, open_blank_tab, wait }
import ./rules/drill { Drill }
import ./rules/samples { afternoon_rescue }

with test_tabs

fn on_touch_screen(drill: Drill, width: Int, height: Int) -> BrowserTab {
  tab = open_blank_tab()
  tab.add_touch_screen()
  tab.resize(width, height)
  tab.store(:local, "drill", json.encode(drill))
  tab.visit("/")
  tab.set_frame_rate(4)
  tab
}

// The page scrolls by whole pixels, so an edge may be out by part of one.
fn is_in_view(tab: BrowserTab, selector: Str, height: Int) -> Bool {
  tab.bounding_boxes(css(selector))
    .all(box => box.y > -1.0 and box.y + box.height < F64(height + 1))
}

const ending = ".item:last-child .bar, .annotation p"

test "on a phone, a rescue plays out in view, and again after Replay" {
  set_time_limit(120s)
  (width, height) = each((390, 664), (360, 640), (375, 553))
  tab = on_touch_screen(Drill(afternoon_rescue(), rung: 7), width, height)
  tab.tap("Go live")
  wait(5s)
  tab.tap(css(".songs strong", text: "2:40"))
  tab.type("Talk for", "0.59")
  for button in ["Play it out", "Replay"] {
    tab.tap(button)
    wait(1s)
    expect tab.count(css(".playhead")) == 1 and is_in_view(tab, ".bar", height)
    wait(5s)
    expect tab.texts(css(".annotation strong")) == ["0:12 chopped"]
    expect is_in_view(tab, ending, height)
  }
}

test "on a phone, running out of time plays out in view" {
  set_time_limit(120s)
  (width, height) = each((390, 664), (360, 640), (375, 553))
  tab = on_touch_screen(Drill(afternoon_rescue(), rung: 7), width, height)
  tab.tap("Go live")
  wait(76s)
  expect tab.count(css(".playhead")) == 1 and is_in_view(tab, ".bar", height)
  wait(5s)
  expect tab.texts(css(".annotation strong")) == ["0:17 chopped"]
  expect is_in_view(tab, ending, height)
}
