// A rescue at the page, from standby to its verdict.
import json
import test_tabs { BrowserTab, css, wait }
import ./presenter {
  answer, gone_live, headline, open_drill, open_problem, open_saved, rungs_climbed, swap_to,
  time_left, verdict,
}
import ./rules/drill { Drill }
import ./rules/problem { Problem }
import ./rules/samples { afternoon_rescue, breakfast_rescue, too_long }

with test_tabs

// Each of these ends on the hour: a song, whether the trail is dropped, and a link.
const fits: List<(Text, Bool, Text)> = [
  ("Low Tide", true, "0:09"), ("Short", false, "0:47"), ("Short", true, "1:13"),
]

fn rescue(tab: BrowserTab, way: (Text, Bool, Text)) {
  (title, drops_trail, link) = way
  swap_to(tab, title)
  if drops_trail { tab.click("Drop the trail") }
  answer(tab, link)
}

fn lengths(tab: BrowserTab) -> Text { tab.texts(css(".length")).join(" ") }

test "the spares are listed before she goes live" {
  tab = open_drill(Drill(afternoon_rescue(), rung: 7))
  expect headline(tab) == "How will you get out on time?" and tab.is_visible("Go live")
  expect tab.texts(css(".songs strong")) == ["3:44", "2:40", "3:26", "3:36"]
}

test "dropping the trail, swapping the song or doing both can climb a rung" {
  tab = gone_live(afternoon_rescue(), rung: 7, after: 5500ms)
  rescue(tab, fits[each(0..3)])
  expect headline(tab) == "Show finishes dead on the hour" and rungs_climbed(tab) == 8
}

test "the chart and the clock play just what she chose, even after a reload" {
  tab = gone_live(afternoon_rescue(), rung: 7, after: 5500ms)
  rescue(tab, fits[2])
  if each(false, true) { tab.reload() }
  expect tab.texts(css(".starts")) == ["53:00", "55:00", "55:55", "57:08", "59:48"]
  expect tab.texts(css(".annotation strong, .time")) == ["Out at 60:00", "60:00"]
}

test "the running order follows her changes as she makes and undoes them, and does no sum" {
  tab = gone_live(afternoon_rescue(), rung: 7, after: 5500ms)
  swap_to(tab, "Short")
  expect lengths(tab) == "2:00 0:55 ? 2:40 0:30 0:12"
  tab.click("Drop the trail")
  expect lengths(tab) == "2:00 0:55 ? 2:40 – 0:12" and tab.is_visible("Dropped")
  expect tab.texts(css(".starts")) == ["53:00"] and not tab.screen().contains("1:13")
  swap_to(tab, "Low Tide")
  tab.click("Drop the trail")
  expect lengths(tab) == "2:00 0:55 ? 3:44 0:30 0:12" and not tab.is_visible("Dropped")
}

test "an answer that's handed back leaves her swap selected" {
  tab = gone_live(afternoon_rescue(), rung: 7, after: 1500ms)
  swap_to(tab, "Short")
  answer(tab, "1:42")
  expect tab.is_visible("The plan changed just as you answered, so that wasn't marked.")
  expect tab.is_checked("2:40 Spare Short") and tab.value("Talk for") == "1:42"
  answer(tab, "soon")
  answer(tab, "0:47")
  expect headline(tab) == "Show finishes dead on the hour" and rungs_climbed(tab) == 8
}

test "her changes and her typing survive each overrun and a hint" {
  tab = open_drill(Drill(breakfast_rescue(), rung: 13))
  swap_to(tab, "Snug")
  tab.click("Go live")
  tab.click("Drop the trail")
  tab.type("Talk for", "0:1")
  wait(10s)
  tab.click("Show a hint")
  expect lengths(tab) == "2:00 0:33 0:57 ? 3:05 3:12 – 0:10" and tab.value("Talk for") == "0:1"
  expect tab.is_checked("3:12 Spare Snug") and tab.is_checked("Drop the trail")
}

test "the next rescue starts with nothing changed" {
  tab = gone_live(afternoon_rescue(), rung: 7, after: 5500ms)
  rescue(tab, ("Short", true, "0:30"))
  tab.click("Next problem")
  expect not tab.is_checked("Drop the trail") and not tab.is_visible("Dropped")
  expect tab.texts(css(".kind-song .length")) == tab.texts(css(".songs strong"))[..1]
}

test "a dropped trail takes its crossfade with it" {
  tab = gone_live(breakfast_rescue(), rung: 13, after: 14500ms)
  rescue(tab, ("Last Bus", true, "0:00"))
  expect tab.texts(css(".annotation strong, .time")) == ["0:05 chopped", "60:05"]
}

test "a spare keeps the crossfade of the song that it replaces" {
  tab = gone_live(breakfast_rescue(), rung: 13, after: 14500ms)
  rescue(tab, ("Short", false, "0:18"))
  expect tab.texts(css(".annotation strong")) == ["Out at 60:00"]
  expect tab.texts(css(".starts"))[5..] == ["56:43", "59:25", "59:50"]
}

test "the keyboard alone makes a rescue" {
  tab = open_drill(Drill(afternoon_rescue(), rung: 7))
  tab.press("enter")
  expect tab.is_focused("Talk for")
  for key in ["shift+tab", "space", "shift+tab", "down", "tab", "tab", "7", "3", "enter"] {
    tab.press(key)
  }

  wait(5s)
  expect lengths(tab) == "2:00 0:55 1:13 2:40 – 0:12" and rungs_climbed(tab) == 8
}

const way_out =
  "One rescue that works: keep the trail and swap to “Short” (2:40), then talk for 0:47."

test "the verdict says what she changed, and which links fit or how she could have got out" {
  cases: List<((Text, Bool, Text), Text, Text)> = [
    (
      fits[0],
      "Show finishes dead on the hour",
      "You dropped the trail, and talked for 0:09. Anything from 0:07 to 0:09 fits.",
    ),
    (
      fits[2],
      "Show finishes dead on the hour",
      "You dropped the trail, swapped to “Short” (2:40), and talked for 1:13. Anything from 1:11 to 1:13 fits.",
    ),
    (
      ("Snug", false, "0:00"),
      "Show finishes with 1 second to spare",
      "You swapped to “Snug” (3:26), and talked for 0:00. Anything from 0:00 to 0:01 fits.",
    ),
    (
      ("Snug", false, "0:02"),
      "News cuts off the last second",
      "You swapped to “Snug” (3:26), and talked for 0:02. Anything from 0:00 to 0:01 fits.",
    ),
    (
      ("Low Tide", false, "0:17"),
      "News cuts off the last 34 seconds",
      "You changed nothing, and talked for 0:17. Even with no link, the order was 0:17 too long. {way_out}",
    ),
    (
      ("Long", false, "0:09"),
      "News cuts off the last 18 seconds",
      "You swapped to “Long” (3:36), and talked for 0:09. Even with no link, the order was 0:09 too long. {way_out}",
    ),
  ]
  (way, ending, summary) = cases[each(0..6)]
  tab = gone_live(afternoon_rescue(), rung: 7, after: 5500ms)
  rescue(tab, way)
  expect tab.texts(css(".headline, .prose")) == [ending, summary]
}

test "an order that ends on the hour by itself fits with just one link" {
  tab = open_problem(Problem { ..too_long(), gap: -18 })
  rescue(tab, ("Snug", false, "0"))
  expect tab.is_visible("You swapped to “Snug” (3:26), and talked for 0:00. Only 0:00 fits.")
}

test "the working counts just what she chose" {
  tab = gone_live(afternoon_rescue(), rung: 7, after: 5500ms)
  rescue(tab, ("Short", true, "1:25"))
  expect tab.texts(css(".mistaken .sum"))[0] == "2:40 = 2:40"
  expect tab.texts(css(".correct .sum")) == [
    "2:40 + 0:12 = 2:52",
    "60:00 − 2:52 = 57:08",
    "53:00 + 2:00 + 0:55 = 55:55",
    "57:08 − 55:55 = 1:13",
  ]
}

test "a miss just after the overrun is explained on the old plan, with her changes" {
  tab = gone_live(afternoon_rescue(), rung: 7, after: 1500ms)
  rescue(tab, ("Short", false, "1:54"))
  expect verdict(tab) == ["1:07 chopped", "The forgotten ident", "The forgotten ident 2 to solve"]
  expect tab.has_text(css(".late-change"), "your guest took another 0:55")
  expect tab.has_text(css(".late-change"), "you'd have had 0:12 chopped")
}

test "the hint names changes that work, and no rescue after it moves her rung" {
  tab = gone_live(afternoon_rescue(), rung: 7, after: 1500ms)
  swap_to(tab, "Long")
  tab.click("Show a hint")
  expect tab.has_text(css(".hint p"), "keep the trail and swap to “Short” (2:40).")
  expect tab.texts(css(".hint .sum")) == [
    "2:40 + 0:30 − 0:04 + 0:12 = 3:18",
    "60:00 − 3:18 = 56:42",
    "53:00 + 2:00 + 0:55 = 55:55",
    "56:42 − 55:55 = ?",
  ]
  expect not tab.screen().contains("0:47")
  rescue(tab, fits[each(0..3)])
  expect headline(tab) == "Show finishes dead on the hour" and rungs_climbed(tab) == 7
}

test "a hint before the last overrun changes nothing, if the order still fits" {
  tab = gone_live(breakfast_rescue(), rung: 13)
  tab.click("Show a hint")
  expect tab.has_text(css(".hint p"), "keep the trail and play the last song as planned.")
  wait(1m)
  answer(tab, "0:30")
  expect headline(tab) == "Show finishes dead on the hour" and rungs_climbed(tab) == 13
}

test "if time runs out, the unchanged order plays, whatever she had selected" {
  tab = gone_live(afternoon_rescue(), rung: 7, after: 5500ms)
  swap_to(tab, "Snug")
  wait(80s)
  expect lengths(tab) == "2:00 0:55 0:00 3:44 0:30 0:12"
    and tab.texts(css(".kind-song .starts")) == ["55:55"]
  expect verdict(tab) == ["0:17 chopped", "Out of time"]
  expect tab.texts(css(".prose")) == [
    "Your guest finished before you answered, so nothing was changed. Even with no link, the order was 0:17 too long. {way_out}",
  ]
  expect tab.texts(css(".correct .sum")).last() == "55:38 − 55:55 = −0:17"
    and rungs_climbed(tab) == 6
  tab.click("End the shift")
  expect tab.texts(css(".prose")) == ["You fitted 0 of 1 show. Listeners lost 0:17 to the news."]
}

test "each slip in a rescue is named, and the next problem is another" {
  set_time_limit(120s)
  cases: List<(Text, Text, Text, Text)> = [
    ("Low Tide", "0:17", "0:34 chopped", "The backward gap"),
    ("Low Tide", "0:38", "0:55 chopped", "The stale plan"),
    ("Long", "0:09", "0:18 chopped", "The backward gap"),
    ("Short", "0:59", "0:12 chopped", "The forgotten ident"),
  ]
  (title, link, note, slip) = cases[each(0..4)]
  tab = gone_live(afternoon_rescue(), rung: 7, after: 5500ms)
  rescue(tab, (title, false, link))
  expect verdict(tab) == [note, slip, "{slip} 2 to solve"]
  tab.click("Next problem")
  expect headline(tab) == "How will you get out on time?"
}

test "the backward gap has a lesson, its working and a place in the closing graphic" {
  tab = gone_live(afternoon_rescue(), rung: 7, after: 5500ms)
  answer(tab, "0:17")
  expect tab.has_text(css(".lesson"), "the wrong way round")
    and tab.has_text(css(".lesson em"), "cut something")
  expect tab.texts(css(".mistaken .sum")).last() == "55:55 − 55:38 = 0:17"
  expect tab.texts(css(".correct .sum")).last() == "55:38 − 55:55 = −0:17"
  tab.click("End the shift")
  expect headline(tab) == "The backward gap strikes once"
  expect tab.texts(css(".habit.blamed b")) == ["The backward gap"]
}

test "dropping the trail climbs a rung, but isn't counted as remembering it" {
  (way, left, trend) = each((0, 2, "Untested"), (1, 1, "No trouble"))
  saved = json.encode(Drill(afternoon_rescue(:trail), rung: 7))
  tab = open_saved(saved.replace(`"practice":[]`, `"practice":["trail","trail"]`))
  tab.click("Go live")
  wait(5500ms)
  rescue(tab, fits[way])
  expect tab.texts(css(".practice li")) == ["The forgotten trail {left} to solve"]
    and rungs_climbed(tab) == 8
  tab.click("End the shift")
  expect tab.texts(css(".habit b, .habit em"))[6..8] == ["The forgotten trail", trend]
}

test "a reload undoes her changes and her typing, and leaves the clock where it was" {
  tab = open_drill(Drill(afternoon_rescue(), rung: 7))
  expect tab.has_text(css(".talkback"), "be ready to lose all of it")
  tab.click("Go live")
  swap_to(tab, "Short")
  tab.click("Drop the trail")
  tab.type("Talk for", "1:13")
  wait(10500ms)
  expect lengths(tab) == "2:00 0:55 ? 2:40 – 0:12"
  tab.reload()
  expect lengths(tab) == "2:00 0:55 ? 3:44 0:30 0:12" and tab.value("Talk for") == ""
  expect time_left(tab) == "1:05"
  wait(70s)
  expect tab.texts(css(".annotation strong, .lesson p")) == [
    "0:17 chopped",
    "With nothing cued, the order played as it stood, and ran into the news. Before you go live, work out your gap and what each change would save.",
  ]
}
