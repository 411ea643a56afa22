# Reviews

## 2027-01-08, at 0a24421

**Tried, in Chromium.** A script with its own arithmetic played 721 problems in 82 shifts, with random misses, hints, time-outs, reloads and starts over, and its timers sped up. Every mark, last bar, sum, rung and closing total agreed with it, and all 46 problems that came back were as dealt. Also tried: saves made by two older builds on standby and after each overrun, odd typing, the latest start allowed, double clicks, a phone's width, two windows, leaving the page, a save cut short and full storage. A throwaway test made slips on 5,400 deals.

### Bugs, worst first

1. **Leaving the page and pressing Back runs the clock down, and costs a rung.**
   - *Input:* on level three's second rung, go live on a problem with a guest. With 1:13 to decide, go to another address in the same tab. After 80 seconds, press the browser's Back button.
   - *Right:* the problem is still open, with 1:13 left. README.md says that closing the page pauses the clock, and no tab was showing it. Coming back by typing its address, after the same 80 seconds, does give 1:13.
   - *Seen:* "Out of time" with no chance to answer. She drops a rung, and the miss is saved as the one to come back tenth. After 20 seconds away, she has 0:53 left.
2. **A miss on the problem that comes back promises a question that doesn't follow.** This one is only wording.
   - *Input:* the ticket's case 3, with the ninth (a talk question) missed by "The stale plan". Problem 1, a start question, comes back. Answer 56:11, which no slip explains. Then start the next shift.
   - *Right:* the verdict doesn't promise another start question, since a case of the stale plan is due.
   - *Seen:* "Have another go at the same kind of question.", and then "How long can you talk?"
3. **With storage nearly full, a hint is promised and then refused.** This one is rare, as something else at the same address has to fill the storage.
   - *Input:* on problem 1, fill local storage until 340 characters are free. Ask for a hint, fit the problem, and ask again on problem 2.
   - *Right:* problem 2 has a hint, since the first refusal says "The next one will."
   - *Seen:* the same refusal and the same promise, with no notice that a save had failed. Problem 3 had a hint.

### For the owner to decide

README.md or the claims allow each of these, but they could hurt a presenter.

- **Counting only the music is often blamed on something else.** The clock reads 53:42, with a 4:08 song, a 0:30 trail with a 0:04 crossfade, and a 0:13 ident. Forgetting both trail and ident gives exactly 55:52. She's told "The 100-second minute", beside a working that comes to 55:53, and gets two cases of that. One slip that's near beats two that are exact, and pairs tie too. This mistake was misnamed on 247 of 576 start and talk questions that had both items.
- **After a change to a rescue, a backward gap is misnamed one time in five** (352 of 1,688). If a swap leaves the order 0:06 too long and the ident is 0:13, talking for 0:06 is "The forgotten ident". The lesson doesn't say that another slip gives the same answer.
- **At level five, the backward gap can be worked off without meeting it.** Go live on its practice rescue, change nothing, and give the right link before the second overrun. The order was never too long, but two such fits clear both cases. After the first, the closing graphic still calls the slip "Untested". The ticket says that such an answer counts, but not whether it's practice.
- **A second window can erase a hint.** While a guest is on air, an idle window saves every second. Of 320 presses aimed at that moment, 4 lost the hint: it vanished within a third of a second, and the clock ran on. In the three that were then solved, she was promoted.
- **A save that can't be read puts her back on level one, with no message.** The save was cut short by hand. Its text is kept under `drill.unread`, but the page doesn't offer it back.
- **With storage full, a reload undoes a miss.** Miss, read which times fit, reload and give one: she's promoted. The page does say that it couldn't save.
- **A missed problem whose hint she read counts neither way when it comes back.** The ticket says that a fit climbs, and SPEC.md that a problem solved after a hint never does. The page follows SPEC.md, and tells her so.
