// However she comes back to a problem whose hint she has read, solving it doesn't raise her level.
import clock { FakeRandom }
import test_tabs { BrowserTab, css, open_blank_tab, open_tab }
import ./by_hand { present }
import ./presenter { answer, hear_the_guest_out, move_on, open_drill, open_problem, rungs_climbed }
import ./rules/drill { Drill }
import ./rules/samples { overrunning_guest, when_to_start }

with test_tabs

// Each tab's seed comes from the test's Random, whose generated answers would often repeat.
with Random = FakeRandom()

// What tells one problem from another, whether or not its guest has overrun yet.
fn running_order(tab: BrowserTab) -> List<Text> { tab.texts(css(".item:not(.kind-overrun)")) }

test "starting over doesn't bring back a problem whose hint she has read" {
  tab = open_tab("/")
  tab.click("Show a hint")
  hinted = running_order(tab)
  tab.click("Start over")
  tab.click("Forget it all")
  expect running_order(tab) != hinted
}

test "a browser that saves nothing gives her hints, and a new problem after a reload" {
  tab = open_blank_tab()
  tab.set_storage_full(true)
  tab.visit("/")
  tab.click("Show a hint")
  expect tab.count(css(".hint")) == 1
  hinted = running_order(tab)
  tab.reload()
  expect running_order(tab) != hinted
}

test "if the storage fills up, a reload can't give her both a hint and a promotion" {
  tab = open_problem(when_to_start(), rung: 2)
  tab.set_storage_full(true)
  tab.click("Show a hint")
  has_read_hint = tab.count(css(".hint")) == 1
  tab.set_storage_full(each(true, false))
  tab.reload()
  answer(tab, "56:17")
  expect rungs_climbed(tab) == if has_read_hint { 2 } else { 3 }
}

type Start = first_visit | open_problem | on_standby
type Detour = stay | reload | new_tab | start_over

// She may ask for a hint, then takes a detour, and may then solve whatever is in front of her.
type Turn { is_storage_full: Bool, asks: Bool, is_freed: Bool, detour: Detour, solves: Bool }

test "a fit climbs just when she has never seen its hint" (start: Start, turns: [Turn; 2]) {
  set_time_limit(120s)
  var hinted = List<List<Text>>()
  var tab = match start {
    :first_visit => open_tab("/")
    :open_problem => open_problem(when_to_start(), rung: 2)
    :on_standby => open_drill(Drill(overrunning_guest(1), rung: 7))
  }

  for turn in turns {
    tab.set_storage_full(turn.is_storage_full)
    if turn.asks {
      hear_the_guest_out(tab)
      if tab.is_visible("Show a hint") { tab.click("Show a hint") }
      if tab.count(css(".hint")) == 1 {
        hinted.push(running_order(tab))
      } else {
        expect turn.is_storage_full
      }
    }

    if turn.is_freed { tab.set_storage_full(false) }
    match turn.detour {
      :stay => {}
      :reload => tab.reload()
      :new_tab => tab = open_tab("/")
      :start_over => {
        tab.click("Start over")
        tab.click("Forget it all")
      }
    }

    if not turn.solves { continue }
    earned = rungs_climbed(tab) + (if hinted.has(running_order(tab)) { 0 } else { 1 })
    present(tab)
    expect rungs_climbed(tab) == earned
    move_on(tab)
  }
}
