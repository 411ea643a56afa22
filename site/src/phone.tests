import test_tabs { css, wait }
import ./presenter { open_drill, pick }
import ./rules/dealer { Order }
import ./rules/drill { Drill }
import ./rules/round { Round }

test "the longest problem fits a phone, and the next one starts in view" with test_tabs {
  plans = dealer.deal(Order { level: :breakfast, question: :pick, focus: :trail }, 4)
  tab = open_drill(Drill(Round(plans[2]), rung: 13))
  tab.resize(360, 640)
  expect not tab.overflows_horizontally(css("html"))
  pick(tab, plans[2].crate[1].title)
  expect not tab.overflows_horizontally(css("html"))
  expect tab.bounding_box(css(".headline")).y < 0.0

  tab.click("Next problem")
  wait(1s)
  expect 0.0 <= tab.bounding_box(css(".headline")).y < 200.0

  tab.click("Go live")
  wait(90s)
  tab.click("End the shift")
  expect not tab.overflows_horizontally(css("html"))
}
