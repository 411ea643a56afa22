// Drills as earlier versions of the page saved them.
import test_tabs { css }
import ./presenter { answer, open_saved }

with test_tabs

const equal_crossfades = `{"round":{"problem":{"question":"start","before":[],"gap":100,"after":[`
  + `{"kind":"song","title":"First","credit":"","length":185,"crossfade":0},`
  + `{"kind":"song","title":"Second","credit":"","length":160,"crossfade":4},`
  + `{"kind":"ident","title":"Station ident","credit":"","length":12,"crossfade":4}],"crate":[]},`
  + `"is_hinted":false,"replans":[],"notice":45},`
  + `"rung":10,"practice":[],"shift":[],"earlier":[],"is_shift_over":false}`

test "a saved problem with two equal crossfades still opens, and is marked as it was" {
  fit = open_saved(equal_crossfades)
  answer(fit, "54:11")
  expect fit.texts(css(".annotation strong, .lesson h3")) == ["Out at 60:00"]

  miss = open_saved(equal_crossfades)
  answer(miss, "54:03")
  expect miss.texts(css(".annotation strong, .lesson h3"))
    == ["0:08 of dead air", "The ignored crossfade"]
}
