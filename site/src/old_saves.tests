// Drills as earlier versions of the page saved them.
import test_tabs { css, wait }
import ./presenter { answer, fit_elsewhere, headline, open_saved, verdict }

with test_tabs

const equal_crossfades = `{"round":{"problem":{"question":"start","before":[],"gap":100,"after":[`
  + `{"kind":"song","title":"First","credit":"","length":185,"crossfade":0},`
  + `{"kind":"song","title":"Second","credit":"","length":160,"crossfade":4},`
  + `{"kind":"ident","title":"Station ident","credit":"","length":12,"crossfade":4}],"crate":[]},`
  + `"is_hinted":false,"replans":[],"notice":45},`
  + `"rung":10,"practice":[],"shift":[],"earlier":[],"is_shift_over":false}`

test "a saved problem with two equal crossfades still opens, and is marked as it was" {
  fit = open_saved(equal_crossfades)
  answer(fit, "54:11")
  expect verdict(fit) == ["Out at 60:00"]

  miss = open_saved(equal_crossfades)
  answer(miss, "54:03")
  expect verdict(miss)
    == ["0:08 of dead air", "The ignored crossfade", "The ignored crossfade 2 to solve"]
}

const guest_and_overrun =
  `{"kind":"guest","title":"Mina Holt","credit":"","length":120,"crossfade":0},`
    + `{"kind":"overrun","title":"Overrun","credit":"","length":33,"crossfade":0}`

const song_and_ident = `{"kind":"song","title":"Low Tide","credit":"","length":185,"crossfade":0},`
  + `{"kind":"ident","title":"Station ident","credit":"","length":10,"crossfade":0}`

const miss_just_after_overrun = `{"round":{"problem":{"question":"talk","before":[`
  + guest_and_overrun
  + `,{"kind":"overrun","title":"One more thing","credit":"","length":50,"crossfade":0}],`
  + `"gap":82,"after":[`
  + song_and_ident
  + `],"crate":[]},"is_hinted":false,`
  + `"filler":{"kind":"talk","title":"You, on the mic","credit":"","length":142,"crossfade":0},`
  + `"replans":[],"notice":14,"on_air":{"clock":3269,"replanned_at":3268,`
  + `"old_plan":{"question":"talk","before":[`
  + guest_and_overrun
  + `],"gap":132,"after":[`
  + song_and_ident
  + `],"crate":[]}}},"rung":12,"practice":["carry","carry"],`
  + `"shift":[{"lateness":60,"is_hinted":false,"is_timed_out":false,"slips":["carry"],`
  + `"traps":["hundred","carry","ident","overrun"]}],"earlier":[],"is_shift_over":false}`

test "a saved verdict keeps the lesson that her practice was set for" {
  expect verdict(open_saved(miss_just_after_overrun))
    == ["1:00 chopped", "The uncarried minute", "The uncarried minute 2 to solve"]
}

test "an old save's open problem comes back if she misses it, though its earlier misses don't" {
  old_miss = `{"lateness":60,"is_hinted":false,"is_timed_out":false,"slips":[],"traps":[]}`
  tab = open_saved(equal_crossfades.replace(`"shift":[]`, `"shift":[` + old_miss + `]`))
  answer(tab, "54:03")
  fit_elsewhere(tab, 7)
  expect tab.is_visible("Problem 10 of 10 · Problem 2 again")
  expect tab.texts(css(".length")) == ["?", "3:05", "2:40", "0:12"]
}

const music_alone_as_a_hundred = `{"round":{"problem":{"question":"start","before":[],"gap":91,`
  + `"after":[{"kind":"song","title":"Low Tide","credit":"","length":248,"crossfade":0},`
  + `{"kind":"trail","title":"Trail","credit":"","length":30,"crossfade":4},`
  + `{"kind":"ident","title":"Station ident","credit":"","length":13,"crossfade":0}],"crate":[]},`
  + `"is_hinted":false,`
  + `"filler":{"kind":"talk","title":"You, on the mic","credit":"","length":130,"crossfade":0},`
  + `"replans":[],"notice":75},"rung":3,"practice":["hundred","hundred"],`
  + `"shift":[{"lateness":39,"is_hinted":false,"is_timed_out":false,"slips":["hundred"],`
  + `"traps":["hundred","carry","ident","trail","fade_added","fade_ignored"]}],`
  + `"earlier":[],"is_shift_over":false}`

test "a saved verdict keeps its lesson, though that answer would now get another" {
  tab = open_saved(music_alone_as_a_hundred)
  expect verdict(tab)
    == ["0:39 chopped", "The 100-second minute", "The 100-second minute 2 to solve"]
  expect tab.texts(css(".mistaken .sum")).last() == "60:00 − 4:47 = 55:53"
}

test "a saved verdict keeps that lesson after a replay, and in the closing graphic" {
  tab = open_saved(music_alone_as_a_hundred)
  tab.click("Replay")
  expect tab.texts(css(".time")) == ["53:42"] and tab.count(css(".lesson")) == 0
  wait(5s)
  expect tab.texts(css(".lesson h3")) == ["The 100-second minute"]
  expect tab.texts(css(".mistaken .sum")).last() == "60:00 − 4:47 = 55:53"
  tab.click("End the shift")
  expect headline(tab) == "The 100-second minute strikes once"
}
