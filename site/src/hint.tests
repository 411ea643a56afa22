// However she comes back to a problem whose hint she has read, solving it doesn't raise her level.
import test_tabs { BrowserTab, css, open_blank_tab, open_tab }
import ./presenter { answer, open_problem }
import ./rules/samples { when_to_start }

with test_tabs

// What tells one problem from another, whether or not its guest has overrun yet.
fn running_order(tab: BrowserTab) -> List<Text> { tab.texts(css(".item:not(.kind-overrun)")) }

test "starting over doesn't bring back a problem whose hint she has read" {
  tab = open_tab("/")
  tab.click("Show a hint")
  hinted = running_order(tab)
  tab.click("Start over")
  tab.click("Forget it all")
  expect running_order(tab) != hinted
}

test "a browser that saves nothing gives her hints, and a new problem after a reload" {
  tab = open_blank_tab()
  tab.set_storage_full(true)
  tab.visit("/")
  tab.click("Show a hint")
  expect tab.count(css(".hint")) == 1
  hinted = running_order(tab)
  tab.reload()
  expect running_order(tab) != hinted
}

test "if the storage fills up, a reload can't give her both a hint and a promotion" {
  tab = open_problem(when_to_start(), rung: 2)
  tab.set_storage_full(true)
  tab.click("Show a hint")
  has_read_hint = tab.count(css(".hint")) == 1
  tab.set_storage_full(each(true, false))
  tab.reload()
  answer(tab, "56:17")
  expect tab.count(css(".climbed")) == if has_read_hint { 2 } else { 3 }
}
