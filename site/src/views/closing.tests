import json
import test_tabs { BrowserTab, css }
import ../presenter {
  answer, headline, open_drill, open_problem, rungs_climbed, save_unheard, saved_text, verdict,
}
import ../rules/round { Round }
import ../rules/samples { song_and_ident, when_to_start }

with test_tabs

const clean = Mark { lateness: -2, is_hinted: false, traps: [:hundred, :ident] }

// Nine problems are put into what's saved, and she forgets the ident in the tenth.
pub fn after_a_mixed_shift() -> BrowserTab {
  nine: List<Mark> = [
    Mark { ..clean, lateness: 40, slips: [:hundred] },
    Mark { ..clean, lateness: 80, slips: [:hundred] },
    Mark { ..clean, lateness: 32, slips: [:hundred, :fade_added] },
    Mark { ..clean, is_hinted: true },
    clean,
    Mark { ..clean, lateness: -20 },
    clean,
    Mark { lateness: -60, is_hinted: false, is_timed_out: true },
    clean,
  ]
  tab = open_problem(when_to_start())
  saved = saved_text(tab)
  tab.store(:local, "drill", saved.replace(`"shift":[]`, `"shift":` + json.encode(nine)))
  expect tab.is_visible("Problem 10 of 10")
  answer(tab, "56:25")
  tab.click("See your habits")
  tab
}

test "the closing graphic adds up the shift" {
  tab = after_a_mixed_shift()
  expect headline(tab) == "The 100-second minute strikes 3 times"
  expect tab.texts(css(".prose")) == [
    "You fitted 4 of 10 shows, 1 of them after a hint. Listeners lost 2:40 to the news, and sat through 1:20 of dead air.",
  ]
  expect tab.texts(css(".cause"))[2..8] == [
    "The 100-second minute + The added crossfade",
    "Fitted, after a hint",
    "Fitted",
    "Unexplained",
    "Fitted",
    "Out of time",
  ]
  expect tab.count(css(".ending.blamed")) == 3
  expect tab.texts(css(".habit b"))[..3]
    == ["The 100-second minute", "The forgotten ident", "The added crossfade"]
  expect tab.texts(css(".habit small")) == ["Slipped 3 of 6", "Slipped 1 of 4", "Slipped 1 of 1"]
  expect tab.texts(css(".habit em"))[..4]
    == ["Fading", "Still catches you", "Still catches you", "Untested"]
  expect (tab.count(css(".habit .slipped")), tab.count(css(".habit .cleared"))) == (5, 6)
}

test "a total of 0:00 is left out" {
  (typed, cost) =
    each(("56:25", "lost 0:08 to the news"), ("56:09", "sat through 0:08 of dead air"))
  tab = open_problem(when_to_start())
  answer(tab, typed)
  tab.click("End the shift")
  expect tab.texts(css(".prose")) == ["You fitted 0 of 1 show. Listeners {cost}."]
}

test "her habits are those of her last problem, or of her last so many" {
  tab = open_problem(when_to_start())
  answer(tab, "56:25")
  tab.click("End the shift")
  expect tab.has_text(css(".graphics"), "The traps in your last problem, oldest first")
  tab.click("Start the next shift")
  answer(tab, "59:59")
  tab.click("End the shift")
  expect tab.has_text(css(".graphics"), "The traps in your last 2 problems, oldest first")
}

test "each miss is drawn to scale, on its own side of the hour" {
  tab = after_a_mixed_shift()
  expect tab.texts(css(".miss b")) == ["0:40", "1:20", "0:32", "0:20", "1:00", "0:08"]
  boxes = tab.bounding_boxes(css(".miss"))
  (at_hour, per_second) = (boxes[0].x, boxes[0].width / 40.0)
  expect boxes.map(box => (box.width / per_second).round()) == [40.0, 80.0, 32.0, 20.0, 60.0, 8.0]
  expect boxes.map(box => ((at_hour - box.x) / per_second).round())
    == [0.0, 0.0, 0.0, 20.0, 60.0, 0.0]
}

test "a shift can end early, and the next one keeps her level" {
  tab = open_problem(when_to_start(), rung: 3)
  answer(tab, "56:17")
  tab.click("End the shift")
  expect tab.texts(css(".prose")) == ["You fitted 1 of 1 show."]
  tab.click("Start the next shift")
  expect tab.is_visible("Problem 1 of 10") and rungs_climbed(tab) == 4
}

test "her habits carry over to the next shift's graphic, and its shows don't" {
  tab = after_a_mixed_shift()
  tab.click("Start the next shift")
  answer(tab, "59:59")
  tab.click("End the shift")
  expect headline(tab) == "No pattern found in presenter's misses"
  expect tab.texts(css(".cause")) == ["Unexplained"]
  expect tab.texts(css(".habit small")) == ["Slipped 3 of 6", "Slipped 1 of 4", "Slipped 1 of 1"]
}

test "Next problem in a tab that slept through the shift doesn't skip the closing graphic" {
  var drill = Drill(Round(when_to_start()))
  drill.make(:answer(when_to_start().solution()))
  tab = open_drill(drill)
  for seed in 0..9 {
    drill.deal_next(seed)
    drill.make(:go_live)
    drill.make(:answer(drill.round.problem.solution()))
  }

  save_unheard(tab, drill)
  tab.click("Next problem")
  expect tab.is_visible("See your habits")
}

test "a start with over 59 seconds is read as a clock would, and a clean shift gets no advice" {
  tab = open_problem(song_and_ident(), rung: 13)
  expect tab.texts(css(".time")) == ["54:30"]
  tab.type("Start at", "55:64")
  expect tab.texts(css("#reading")) == ["56:04 on the studio clock"]
  answer(tab, "55:64")
  expect tab.is_visible("Out at 60:00") and tab.is_visible("1 more like that to reach the top.")
  tab.click("End the shift")
  expect headline(tab) == "Presenter makes the news on time, every time"
  expect not tab.is_visible("Tape this to the desk")
}

test "a slip after a hint costs no rung, but is practiced, and its remedy closes the shift" {
  tab = open_problem(song_and_ident(), rung: 2)
  tab.click("Show a hint")
  answer(tab, "56:44")
  expect verdict(tab)
    == ["0:40 chopped", "The 100-second minute", "The 100-second minute 2 to solve"]
  expect tab.is_visible("You'll get more cases like this one.") and rungs_climbed(tab) == 2
  tab.click("End the shift")
  expect tab.is_visible("Tape this to the desk")
  expect tab.texts(css("footer q")) == ["Before you subtract, write 60:00 as 59:60."]
}
