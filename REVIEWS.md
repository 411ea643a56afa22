# Reviews

## 2027-01-08, at 0a24421

**Tried, in Chromium.** A script with its own arithmetic played 721 problems in 82 shifts, with random misses, hints, time-outs, reloads and starts over, and its timers sped up. Every mark, last bar, sum, rung and closing total agreed with it, and all 46 problems that came back were as dealt. Also tried: saves made by two older builds on standby and after each overrun, odd typing, the latest start allowed, double clicks, a phone's width, two windows, leaving the page, a save cut short and full storage. A throwaway test made slips on 5,400 deals.

### Bugs, worst first

1. **Leaving the page and pressing Back runs the clock down, and costs a rung.**
   - *Input:* on level three's second rung, go live on a problem with a guest. With 1:13 to decide, go to another address in the same tab. After 80 seconds, press the browser's Back button.
   - *Right:* the problem is still open, with 1:13 left. README.md says that closing the page pauses the clock, and no tab was showing it. Coming back by typing its address, after the same 80 seconds, does give 1:13.
   - *Seen:* "Out of time" with no chance to answer. She drops a rung, and the miss is saved as the one to come back tenth. After 20 seconds away, she has 0:53 left.
2. **A miss on the problem that comes back promises a question that doesn't follow.** This one is only wording.
   - *Input:* the ticket's case 3, with the ninth (a talk question) missed by "The stale plan". Problem 1, a start question, comes back. Answer 56:11, which no slip explains. Then start the next shift.
   - *Right:* the verdict doesn't promise another start question, since a case of the stale plan is due.
   - *Seen:* "Have another go at the same kind of question.", and then "How long can you talk?"
3. **With storage nearly full, a hint is promised and then refused.** This one is rare, as something else at the same address has to fill the storage.
   - *Input:* on problem 1, fill local storage until 340 characters are free. Ask for a hint, fit the problem, and ask again on problem 2.
   - *Right:* problem 2 has a hint, since the first refusal says "The next one will."
   - *Seen:* the same refusal and the same promise, with no notice that a save had failed. Problem 3 had a hint.

### For the owner to decide

README.md or the claims allow each of these, but they could hurt a presenter.

- **Counting only the music is often blamed on something else.** The clock reads 53:42, with a 4:08 song, a 0:30 trail with a 0:04 crossfade, and a 0:13 ident. Forgetting both trail and ident gives exactly 55:52. She's told "The 100-second minute", beside a working that comes to 55:53, and gets two cases of that. One slip that's near beats two that are exact, and pairs tie too. This mistake was misnamed on 247 of 576 start and talk questions that had both items.
- **After a change to a rescue, a backward gap is misnamed one time in five** (352 of 1,688). If a swap leaves the order 0:06 too long and the ident is 0:13, talking for 0:06 is "The forgotten ident". The lesson doesn't say that another slip gives the same answer.
- **At level five, the backward gap can be worked off without meeting it.** Go live on its practice rescue, change nothing, and give the right link before the second overrun. The order was never too long, but two such fits clear both cases. After the first, the closing graphic still calls the slip "Untested". The ticket says that such an answer counts, but not whether it's practice.
- **A second window can erase a hint.** While a guest is on air, an idle window saves every second. Of 320 presses aimed at that moment, 4 lost the hint: it vanished within a third of a second, and the clock ran on. In the three that were then solved, she was promoted.
- **A save that can't be read puts her back on level one, with no message.** The save was cut short by hand. Its text is kept under `drill.unread`, but the page doesn't offer it back.
- **With storage full, a reload undoes a miss.** Miss, read which times fit, reload and give one: she's promoted. The page does say that it couldn't save.
- **A missed problem whose hint she read counts neither way when it comes back.** The ticket says that a fit climbs, and SPEC.md that a problem solved after a hint never does. The page follows SPEC.md, and tells her so.

## 2027-01-08, at 5d8c9df

This one looked where the review above didn't, and doesn't repeat its findings.

**Tried, in Chromium, on the released site.** What's in view at each step, on screens from 320 pixels wide to a laptop's. High contrast, dark mode, reduced motion, the keyboard alone, double taps, the earliest and longest answers, blocked storage, a frozen tab, two new tabs, Back with a rescue's changes selected, "Start over" on air and in a playback, and a slowed processor. All 420 saves made by playing five older builds, from the first on, opened with the same figures, level and lesson. A throwaway test dealt 54,000 problems with no error, and made slips on song questions and changed rescues. Phones were emulated, with no keyboard on the screen.

### Bugs, worst first

Neither changes a mark or loses progress.

1. **On a phone, a rescue plays out above the top of the screen.**
   - *Input:* the rescue of the ticket's case 6, on a touch screen of 390 by 664. Tap "Go live" and the 2:40 spare, type 0.59, and tap "Play it out". Don't scroll after going live.
   - *Right:* she sees the bars play, and the red "0:12 chopped". SPEC.md says that her answer plays out on the chart, with an annotation that points to the chop.
   - *Seen:* the studio clock and the ladder, and then the lesson. No bar is ever in view, nor "0:12 chopped", nor the headline, which is 520 pixels above the screen. "Replay" plays out of sight too, unless she scrolls up. It was the same at 360 by 640, 375 by 553, 390 by 750 and 430 by 740. On three taller screens, the annotation showed, under at most the last two rows.
2. **In high contrast, the chart loses its bars and the ladder its rungs.**
   - *Input:* turn on forced colors, as a Windows contrast theme does (here it was emulated). On level one's top rung, answer 56:16 to the ticket's first problem. Also end a shift that has misses.
   - *Right:* each item has a bar, as SPEC.md and the chart's caption say. The rungs that she has climbed differ from the others, and the closing graphic draws each miss.
   - *Seen:* her link and the song have no bar once they've played, and only the chopped ident is drawn. All fifteen rungs are empty, even at level three. The closing graphic has no bar for any miss, and no marks for her habits or in their legend. The words and figures can still be read.

### For the owner to decide

README.md allows each of these, but they could hurt a presenter.

- **A song question that's dealt to practice the 100-second minute often has no song for it.** A guest starts at 53:43 for 2:25 and overruns by 0:50, and a 0:10 ident has a 0:05 crossfade. The gap is 2:57, and a calculator gives 4:17. The longest song is 3:45. If she takes that, she's told "The stale plan", and gets two cases of it. With the slip on every line, 659 of 1,000 such cases had no song for her, and the longest under her figure was blamed on another slip in 522. For the uncarried minute, those were 967 and 200. There is a song for making the slip on just one line.
- **A song question can clear a trap that it didn't set.** A 2:25 song starts at 53:42, and a 0:13 ident has a 0:06 crossfade. The gap is 3:46, or 3:53 if she forgets the ident. The nearest songs are 3:46 and 4:00, so she fits either way, and the closing graphic counts the forgotten ident as cleared. From level two, 690 of 800 song questions had a slip with no song, which a fit would count as cleared.
- **The clock runs while the browser has frozen the tab,** as a phone may when she takes a call. Frozen for 80 seconds with 1:13 left, she came back to "Out of time" and lost a rung. The clock runs out behind the "Start over?" dialog too, even if she then cancels.
- **With reduced motion, finishing a late answer skips the verdict.** Type 1.20 and Enter at about two keys a second, with time running out after the point. Enter comes just after the three quarters of a second, and deals the next problem. She has lost a rung, and can't get the lesson back.
- **Running out of time isn't seen as a habit.** After ten time-outs in a row, the closing graphic says "No pattern found in presenter's misses", above ten rows of "Out of time", and gives no advice.
