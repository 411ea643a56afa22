import test_tabs { css, wait }
import ./presenter { open_drill, pick, swap_to }
import ./rules/dealer { Order }
import ./rules/drill { Drill }
import ./rules/round { Round }

test "the longest problem fits a phone, and the next one starts in view" with test_tabs {
  plans = dealer.deal(Order { level: :breakfast, question: :pick, focus: :trail }, 4)
  tab = open_drill(Drill(Round(plans[2]), rung: 13))
  tab.resize(360, 640)
  expect not tab.overflows_horizontally(css("html"))
  pick(tab, plans[2].crate[1].title)
  expect not tab.overflows_horizontally(css("html"))
  expect tab.bounding_box(css(".headline")).y < 0.0

  tab.click("Next problem")
  wait(1s)
  expect 0.0 <= tab.bounding_box(css(".headline")).y < 200.0

  tab.click("Go live")
  wait(90s)
  tab.click("End the shift")
  expect not tab.overflows_horizontally(css("html"))
}

test "a rescue fits a phone, and no change or overrun moves its controls" with test_tabs {
  plans =
    dealer.deal(Order { level: :breakfast, question: :rescue, focus: :fade_added }, each(0..3))
  tab = open_drill(Drill(Round(plans[0], replans: plans[1..], notice: 14), rung: 13))
  tab.resize(360, 1400)
  tab.click("Go live")
  before = tab.bounding_boxes(css(".changes label"))
  expect before.size == 5 and before.all(box => box.height >= 44.0)
  tab.click("Drop the trail")
  for spare in plans[0].crate {
    swap_to(tab, spare.title)
    wait(4s)
    expect tab.bounding_boxes(css(".changes label")) == before
    expect not tab.overflows_horizontally(css("html"))
  }

  expect tab.count(css(".kind-overrun")) == 2
}
