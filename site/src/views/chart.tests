// These measure the drawn chart in Chromium, against its own axis.
import test_tabs { BrowserTab, css }
import ../presenter { answer, open_problem }
import ../rules/samples { how_long_to_talk, when_to_start }

with test_tabs

fn played(problem: Problem, time: Str) -> BrowserTab {
  tab = open_problem(problem)
  tab.set_reduced_motion(true)
  answer(tab, time)
  tab
}

// Where each shape starts and ends, to the nearest second.
fn measured(tab: BrowserTab, selector: Str) -> List<Text> {
  at_hour = tab.bounding_box(css(".tick", text: "60:00")).x
  per_second = (at_hour - tab.bounding_box(css(".tick", text: "56:00")).x) / 240.0
  tab.bounding_boxes(css(selector)).map(box => {
    edges = [box.x, box.x + box.width].map(x => ((x - at_hour) / per_second).round())
    edges.map(seconds => written(hour + seconds.to_int_clamped(-hour, hour))).join("-")
  })
}

test "a chopped ending is drawn, labeled and bracketed to the second" {
  tab = played(when_to_start(), "56:57")
  expect tab.texts(css(".starts")) == ["54:17", "56:57", "60:28"]
  expect measured(tab, ".bar") == ["54:17-56:57", "56:57-60:32", "60:28-60:40"]
  expect measured(tab, ".heard") == ["54:17-56:57", "56:57-60:00"]
  expect measured(tab, ".lost") == ["60:00-60:32", "60:28-60:40"]
  expect measured(tab, ".bracket") == ["60:00-60:40"]
  expect tab.texts(css(".annotation p > *"))
    == ["0:40 chopped", "Listeners miss the last 0:32 of the song, and all that follows."]
  expect tab.count(css(".silence")) == 0
}

test "dead air is drawn from the last sound to the news" {
  tab = played(how_long_to_talk(), "2:00")
  expect tab.texts(css(".length")) == ["3:10", "0:25", "2:00", "2:55", "0:10"]
  expect measured(tab, ".bar").last() == "59:32-59:42"
  expect measured(tab, ".silence") == ["59:42-60:00"]
  expect measured(tab, ".bracket") == ["59:42-60:00"]
  expect tab.texts(css(".annotation p > *"))
    == ["0:18 of dead air", "Nothing plays from 59:42 until the news."]
  expect tab.count(css(".lost")) == 0
}

test "a single second over shows, and a fit has no red" {
  over = played(how_long_to_talk(), "2:19")
  expect measured(over, ".lost") == ["60:00-60:01"]
  tab = played(how_long_to_talk(), "2:16")
  expect tab.texts(css(".annotation.fits strong")) == ["Out at 59:58"]
  expect tab.count(css(".lost, .silence")) == 0
}

test "three seconds early is the least that's shaded as dead air" {
  expect measured(played(how_long_to_talk(), "2:15"), ".silence") == ["59:57-60:00"]
}

test "the longest link that can be played still ends on the chart" {
  tab = played(how_long_to_talk(), "15:00")
  expect tab.texts(css(".annotation p > *"))
    == ["12:42 chopped", "Listeners miss the last 9:40 of your link, and all that follows."]
  track = tab.bounding_boxes(css(".track"))[0]
  for box in tab.bounding_boxes(css(".bar")) + [tab.bounding_box(css(".bracket"))] {
    expect track.x <= box.x and box.x + box.width <= track.x + track.width
  }
}

test "until she answers, neither the bars nor their labels do her sums for her" {
  tab = open_problem(how_long_to_talk())
  tab.set_reduced_motion(true)
  expect measured(tab, ".bar") == ["51:05-54:15", "54:15-54:40", "54:40-57:35", "57:32-57:42"]
  expect tab.texts(css(".starts")) == ["51:05"]
}
