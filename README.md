# Finish on the Hour

A back-timing drill for volunteer radio presenters. It shows the last minutes of an invented show, and asks when the final track must start, how long you can talk, which song fits the gap, or how to rescue a show that no longer fits. Your answer plays out on a chart. If it leaves dead air or runs into the news, the page looks for the slip that would give that answer, shows you the sums, and deals more cases like it.

    stet run        # serves it at http://127.0.0.1:8080
    stet test       # runs the tests, some of them in Chromium; --scripts adds those in test/
    stet prove      # proves the claims
    stet release    # writes the site to site/dist

It's written in Stet, whose pages are experimental, and building it needs Node 22.15 or later. There's no server, and progress is kept in the browser. It has been tried only in Chromium.

## How to use it

The clock counts minutes and seconds past the hour, so the news is at 60:00. Type a time as `56:15`, `56.15` or `5615`, and a length as `1:35`, `1.35` or plain seconds up to 99. An answer that can't be read or played is handed back unmarked, and a running clock keeps running. That includes a bare length of 100 or more, since `218` could mean 2:18 or 3:38. The form shows no reading for it, and asks for a point or a colon.

The brief leaves these open, and this is how the page settles them.

- **A fit** ends on the hour, or up to two seconds before it. One second over is a chop.
- **Levels.** There are five, each with three rungs. An unaided fit climbs a rung. A miss costs one, but never a level. After a hint, the answer counts neither way.
- **Slips.** It knows eight: a 100-second minute, an uncarried minute, a forgotten ident or trail, a crossfade that's added or ignored, an overrun that isn't counted, and a gap that's subtracted backward. It also finds two made together, and one that's made on only some lines, or at only one of two crossfades or overruns. Each comes back until you've solved two like it unaided. It only sees your answer, so it can be wrong about the cause. Where two slips give the same answer, it prefers one that's made in a usual way: on one line or all, at every crossfade, or missing the latest overrun. Then it names the earlier in that list.
- **Counting only the music.** On a start or talk question, an answer that's exactly what forgetting both the ident and the trail gives is blamed on those two, unless one slip alone gives it exactly too. An answer can't always settle the cause, so this has limits. If you forget both and leave a second or two spare, or do so on a song question or a rescue, you may be told of another slip. And if you make one slip and leave just enough spare to land on that answer, you're told of these two. A verdict that was saved before this rule keeps its lesson.
- **Crossfades** last 3 to 6 seconds. Where a problem has two, the one between songs lasts 9 to 12, and they're paired so that adding either or both is never taken for ignoring either or both, even if you leave two seconds spare. A problem that was saved with other lengths keeps them, so there the two slips can still be confused.
- **A song question** has six songs, with one that fits each plan. A case of the 100-second minute has one for that slip on a single line, and one for what a calculator gives, with the slip on every line, after the last overrun. If two of those figures are the same, they share a song. Six songs can't stand for every slip, such as an uncarried minute on every line, and a fit counts as clearing those that had none.
- **Guests** overrun from level three. Plan on standby for as long as you like, then go live, and you have 75 seconds, or 45 at level four. At level five, a second overrun follows after nine seconds. If time runs out, the gap becomes dead air, or a rescue is chopped. A hint stops the clock.
- **The clock runs only while some tab or window is showing the page,** and goes on from where it stopped. It stands still while the page is closed, hidden, frozen or left for another address, and through any stall of a second or more. A reload or a change of tabs can give you back part of a second. It does run behind the "Start over?" dialog.
- **For three seconds after any overrun,** with the clock running, an answer that would have fitted before it isn't marked. Any other is charted and marked against the new plan. If it fits neither, it's a miss, but its slip is looked for only in the plan before that overrun. That's the slip that's explained, practiced and counted, and if there's none, none is named. The page says that the plan changed, and by how much.
- **The chart comes into view** when your answer or a replay starts to play, when time runs out, and when the verdict appears, with reduced motion too. That holds on any screen from 360 by 550 up. If the chart is taller than the screen, you see its end, and if it's already in view, the page doesn't scroll. The focus goes to the next button, even if that's below the screen.
- **A verdict** that appears by itself can't be dismissed for three quarters of a second, so that a late press doesn't skip its lesson.
- **In high contrast,** light or dark, played bars, climbed rungs and slipped marks are solid. What's chopped is hatched, dead air is dotted, and other rungs and cleared marks are hollow. The closing graphic's red bars stay red, in an outline.
- **A shift** is ten problems, or fewer if you end it. It closes with a graphic of how your shows ended, and of your habits over that shift and the twenty problems before it. It leaves out a total of 0:00.

### The problem that comes back

If you miss any of a shift's first eight problems, or run out of time on one, its tenth is the earliest of those again. It's headed, for example, "Problem 10 of 10 · Problem 3 again". Otherwise the tenth is a new one. Nothing comes back from an earlier shift, even one that you ended early.

- **It comes back as it was dealt,** with the same question, running order, songs, overruns and time limit, whatever your level is by then. One with a guest starts on standby. Nothing is typed or selected, and your earlier answer and its lesson aren't shown.
- **It's marked like any other,** and has its own row on the closing graphic. It isn't a practice case, so it works none off. It takes the place of whatever was due, and the next shift's first question follows from it.
- **If you had its hint the first time,** it still counts neither way, since a problem that's solved after a hint never raises your level. The page says so. The hint isn't shown, and doesn't stop the clock, until you ask for it again.
- **A miss that was saved before this rule** doesn't come back, so the earliest one since then does.

### The rescue

"How will you get out on time?" comes once you've solved a talk question that had a guest, and before the song question. None is dealt below level three.

- **The problem** has a guest, your link, one song (two from level four), a trail, the ident and three spare songs. As planned, your link is at least 0:10. An overrun lasts up to 2:00, and after the last one the order is too long even with no link. Swapping alone, one spare leaves a link of at least 0:10, and another is still too long. Dropping the trail alone is sometimes enough.
- **Your answer** may drop the trail, swap the last song for a spare, do both or do neither, and has a link, which may be 0:00. The ident always plays. A dropped trail takes its crossfade with it, and a spare keeps the crossfade of the song that it replaces.
- **Your changes** show in the running order as you make them, with no sum done, and you can try them on standby. They and your typing survive an overrun, a hint and an answer that's handed back, but not a reload. From the link's field, Shift+Tab reaches them.
- **The verdict** charts, marks and diagnoses the order that you chose, and no rescue is better than another. It says what you changed and which links fit. If none does, it says how much too long the order was, and gives a rescue that works. The three-second rule takes your changes and your link together.
- **The hint** names changes that work, whatever you've selected, and gives their sums but for the last. You may still answer another way.
- **If time runs out,** the unchanged order plays with no link. That's a chop, and no slip is named.
- **The backward gap** is talking for as long as your chosen order is too long, or up to two seconds less. A link of 0:00 is never this slip. Like the others, it can be one of two slips, and the excess is then the one that your sums gave. On the unchanged order, it and the stale plan are always named rightly. Its practice cases are rescues, even out of turn. The closing graphic counts it as avoided when you rescue, unaided, an order that was too long.
- **Dropping the trail is no practice at remembering it.** If the order that you played has no trail, or no crossfade, a fit works off no case of a slip that needs one, and the closing graphic doesn't count that slip as avoided.

### Other limits

- A miss on the problem that comes back can promise "the same kind of question", though a practice case of another kind is next.
- With storage nearly full, a refused hint can promise one for the next problem, which is refused too.
- After a change to a rescue, a backward gap is named as another slip about one time in five. No lesson says that another slip gives the same answer.
- With reduced motion, if time runs out as you type, a late Enter can skip the verdict, and you can't get its lesson back.
- Running out of time isn't counted as a habit, so the closing graphic gives no advice about it.

## The rules that it keeps

The proofs are about the drill's rules, and hold whenever those give an answer. The page around them is only tested: what it draws, what each control asks of the rules, the passing of real time, and saving and loading. The known faults are given here as limits, and REVIEWS.md has the inputs that showed them.

**Every problem has a workable answer.**

- *Proved:* every problem has an answer that's accepted, including after each overrun, and each crate of songs that's dealt has one that fits.
- *Proved:* a rescue that's dealt has room for a link of 0:10 until its last overrun, and is then too long. It has three spares, of which one leaves 0:10 or more, and another isn't enough. A new one is dealt just when it's due, unless a missed problem takes its turn, and never below level three.
- *Only tested:* which items a dealt rescue has, that no overrun passes 2:00, and that dropping the trail is only sometimes enough.
- *Checked at run time:* a saved problem, as it's loaded. If the save can't be read, has no answer or leaves no time for one, you start again from level one, with no message.
- *Only tested:* that dealing always finishes without an error, on about a thousand deals.

**Any answer that fits is accepted.**

- *Proved:* for each kind of question, an answer is accepted just when the show would end from 59:58 to 60:00, and it's then marked as a fit. For a rescue, that's any choice of changes and link.
- *Proved:* each way of typing a time that's offered above is read as those seconds, for any time under 100 minutes. So is each such time as the page writes it.
- *Proved:* a bare number of 100 or more, with up to 18 digits, is never read as a length.
- *Only tested:* extra zeros or spaces around a time, refusing anything else that isn't a time, and that the form reads a start as a time on the clock and a link as a length, and hands back what it can't read.

**The chart and the marking agree to the second.** The bars are laid out forward and the marking counts backward.

- *Proved:* what's charted and marked is the answer that you gave. Every answer is marked, fit or miss, with two exceptions that change nothing. One is an answer that can't be played, such as a start that has gone or a link of over 15 minutes. The other would have fitted but for an overrun in the last three seconds.
- *Proved:* each bar has its item's length and overlap, the last one ends on the second that was marked, and the annotation's span runs from there to the hour. The mark is against the current plan, whichever plan explains the slip.
- *Proved:* a rescue is charted, marked and worked out with just the changes that you answered with. Nothing that you dropped or swapped out takes any time, a spare keeps the crossfade, and the ident is always there.
- *Only tested:* that the page answers with the changes that you've selected, keeps them meanwhile, and draws the order that was marked.
- *Only tested:* turning those seconds into pixels and words, by measuring the drawn chart against its axis, that the chart doesn't give the answer away beforehand, and that it's in view as it plays. So is what shows in high contrast, by reading the screen's pixels. Phones, their keyboards and high contrast were only emulated.

**Problems solved after a hint never raise your level.**

- *Proved:* asking for a hint is recorded, and nothing forgets it before the problem is marked, or when a missed problem comes back. Your rung moves only when a problem is marked with no hint. A fit then climbs one, until you're at the top, and a miss costs one, unless you're on your level's first. An answer that's marked can't be changed.
- *Proved:* the page saves your progress in just two places, one for playing and one for starting over, and it asks before it starts over.
- *Only tested:* that what's saved as you play is what those rules gave, that the hint shows only once it's recorded, and that a reload or a second tab remembers it, even one that was asleep.
- *Only tested:* that nothing else brings a problem back with its hint forgotten. Starting over deals a new one. If the browser stops saving, the page says so, and gives no hint for the problems that a reload would bring back: the one that was open, and the miss that was to close the shift.
- *Not kept:* a hint is forgotten if the browser loses a save that it had accepted, as it may if it's killed, or if two tabs save in the same instant. An idle window saves every second while a guest is on air. While the browser refuses to save, a reload also gives another try at those problems.

**What it tells you is right is accepted.**

- *Proved:* each line of the hint and of "How it works out" adds up, and the last gives a time that's accepted, the gap that a song must fit, or how much too long your order was. "Anything from … to … fits" names the ends of just what's accepted, and the songs that are said to fit are just those that do.
- *Proved:* the rescue that's suggested is accepted, and so is the result of the hint's last sum, with the hint's changes.
- *Only tested:* writing out the sums, the songs and the changes. A presenter who just does the hint's sum gets a fit at every level.

**It finds the slip, and deals more cases like it.**

- *Proved:* no slip is found in a fit, and whatever is blamed for a miss gives your answer, or up to two seconds more.
- *Proved:* on a start or talk question that has both, an answer that's late by exactly the airtime of the ident and the trail is blamed on those two, unless one slip gives it exactly too.
- *Proved:* otherwise, if one slip explains your miss that closely, one slip is named. If two together give it exactly, something is named. The exception is that a link of 0:00 is never blamed on a backward gap.
- *Not kept:* that what's named is the slip that you made. One slip that comes close is preferred to any other two that are exact. An uncarried minute that puts you 2:00 out can be called a 100-second minute, and so can counting only the music, if that costs just 0:40.
- *Proved:* made alone, a forgotten ident, trail or overrun costs just its airtime, an ignored crossfade its length, and an added one twice that. A line with a 100-second minute gives what a calculator would, and one with an uncarried minute has the right seconds and carries nothing.
- *Proved:* a backward gap is named alone only if you talked for the excess, or up to two seconds less. Such a link is always blamed on one slip, though after a change that may be an earlier one that gives the same answer.
- *Checked on every deal:* that a backward gap and a stale plan are named rightly on a rescue's unchanged order, as it stands after the last overrun. Figures that fail are drawn again.
- *Proved:* on any problem that's dealt, however you change it, if your only slip is to add one crossfade or both, or to ignore one or both, then that slip alone is found in the plan that you worked from, even if you leave two seconds spare.
- *Proved:* for three seconds of running clock after an overrun, a miss is blamed on just what's found in the plan before it. At any other time, it's blamed on what's found in the current plan.
- *Proved:* each slip that's named gets two cases, and the next new problem counts as the first case in line. Cases last from one shift to the next, and only unaided fits work them off. A fit with no trail, or no crossfade, works off no case of a slip that needs one.
- *Proved:* a song question that's dealt as a case of the 100-second minute has a song for the gap that the working gives with that slip on every line, after the last overrun.
- *Only tested:* that taking that song is blamed on that slip, and that there are six songs, with one for the slip on a single line.
- *Only tested:* that a case gives you the chance to make its slip. At level five, a case of the backward gap doesn't until its second overrun, and an earlier fit still works it off.
- *Only tested:* how a slip runs on through the later lines, how two combine, which slip is preferred as the usual one, and that other single slips are told apart on a problem as it's dealt. Those tests take their wrong answers from a presenter who shares no code with the working. The words of each lesson, the note that the plan changed, and the closing graphic are only tested too.

**The problem that you missed comes back as it was dealt.**

- *Proved:* your first miss in a shift's first eight problems comes back as that shift's tenth, and in no later shift. It comes back unanswered, with its clock not started, and isn't a practice case.
- *Proved:* it has just the running order, songs, overruns and time limit that it was dealt with, since nothing that you do to a problem changes those. That it can still go live is checked as it comes back.
- *Proved:* a shift never has more than ten problems, and each marked answer adds just one mark, which stays until the shift is over.
- *Proved:* the rules ignore a move that's meant for the problem's first showing, once it has come back. That a tab left asleep tells them which showing it has is only tested.
- *Only tested:* that a reload keeps the problem's figures, and working them out for a problem that an older version saved on air. So are the heading, that nothing is typed or selected, and that the closing graphic draws one row for each mark.

**The running clock is fair.**

- *Proved:* no move takes the clock back, and it stands still once you ask for a hint. Time runs out just when the guest finishes, with no overrun still to come. Then the whole gap is dead air, or a rescue's unchanged order is chopped, and no slip is blamed.
- *Proved:* on a new problem, going live gives you 75 seconds at level three and 45 at level four. At level five, the second overrun comes after nine seconds, however far the clock jumps, and leaves you at least 35. Whether that's enough for a real presenter hasn't been tried.
- *Only tested:* that the clock moves one second for each real one, with two tabs open too, and that you lose no time and no rung while no tab is showing the page.

## The code

| In site/src | |
|-|-|
| rules/ | Problems, marking, diagnosis, dealing and progress, with their claims. It has no vars or views. Begin at problem.stet |
| words/ | The headlines and explanations |
| views/ | The page's parts, each with its style sheet |
| studio.stet, playback.stet | The saved drill, the running clock and the playback |

The scripts in test/ drive the built site in Chromium, for what a page test can't do: the Back button, a frozen tab and forced colors.

The page uses Stet's look, restyled as newsprint, and its dialog, with the browser's own radio buttons and checkbox for a rescue. It leaves out extra/data_table, because its rows are the bars of charts that share one axis and have one order. It leaves out widgets/shortcuts, because the focus moves to the next step and Enter takes it. It leaves out tabs, tooltips and toasts, because there's one screen at a time, and each figure or warning has to stay in view while you do the sums.
