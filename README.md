# Finish on the Hour

This is a back-timing drill for volunteer radio presenters who keep running into the news. It shows the last minutes of an invented show, and asks when the final track must start, how long you can talk, which song fits the gap, or how to rescue a show that no longer fits. Your answer plays out on a chart. If you miss, the page looks for the slip in your arithmetic, explains it, and deals more cases like it.

## Start it and play

You need Stet and Node 22.15 or later. Run this in the project's folder, and open http://127.0.0.1:8080.

    stet run

The first problem asks "When must the final track start?" It has one song, and then the ident, which is the station's jingle. Problems are dealt at random, so your song, both lengths and the studio clock will differ from these, and so will each figure that's worked out from them.

    A Waltz for the Night Shift   3:32
    Station ident                 0:13

The clock counts minutes and seconds past the hour, so the news is at 60:00. These two take 3:45, and 60:00 − 3:45 is 56:15. Type `56:15` and press "Play it out". The headline becomes "Show finishes dead on the hour", and you climb a rung toward the next level.

If you count only the song and type `56:28` instead, the chart says "0:13 chopped". The lesson is "The forgotten ident", and you get two more cases of it to solve. Either way, "Next problem" goes on. Your progress is kept in the browser, and there's no server.

## What's proved, and what's only tested

These are proved of the drill's rules, whenever those give an answer.

- Every problem has an answer that's accepted, before and after each overrun.
- An answer is accepted just when it fits, and each way of typing it that's offered below is read rightly, up to 99:59.
- The chart's bars and the marking are of the answer that you gave, and agree to the second.
- Only a fit with no hint raises your level, and a marked answer can't be changed.
- The hint's sums and the correct working add up, and whatever is said to fit is accepted.
- A slip that's named gives your answer, or up to two seconds more, and gets its practice cases. If the page's working gives your miss with one slip, or exactly with two that can be made together, something is named, unless your link was 0:00.
- The problem that you missed comes back with the figures that it was dealt.
- No move takes the clock back, you get your level's full time, and you aren't marked down for an answer that an overrun has just spoiled.

Of the page around those rules, it's proved only that it saves your progress in just two places, and asks before it starts over. The rest is only tested. That covers what it draws and says, what each control asks of the rules, the passing of real time, and saving and loading, old saves included. It's also only tested that dealing always finishes, that a practice case gives you the chance to make its slip, and that the working follows a slip through its lines as a person would, so that the slip you made is usually the one that's named. Those last tests take their wrong answers from a presenter who shares no code with the page.

Three things are checked as the page runs. A save is checked as it's loaded, a rescue's figures are drawn again until its slips can be told apart, and a problem that comes back is checked to be able to go live. Take any other rule below as only tested, unless `stet prove --list-claims` has a claim for it.

## The rules

### Answers and levels

Type a start as `56:15`, `56.15` or `5615`, and a length as `1:35`, `1.35` or plain seconds up to 99. A bare length of 100 or more gets no reading, since `218` could mean 2:18 or 3:38, and the form asks for a point or a colon. An answer that can't be read or played, such as a start that has gone or a link of over 15 minutes, is handed back unmarked, and a running clock keeps running.

A show fits if it ends on the hour, or up to two seconds before. Any earlier is dead air, and one second over is a chop. There are five levels, each with three rungs. A fit climbs a rung, and a miss costs one, but never a level. The page asks before it starts over, and then deals a new problem.

### Hints

A hint sets out the sums, leaves you the last one to do, and stops the clock. In a rescue, it names changes that work, whatever you've selected, and you may still answer another way. After a hint, your answer moves no rung and works off no practice case.

A hint shows only once it's recorded, so a reload or a second tab remembers it. It's remembered when a missed problem comes back too, and the page says so, but it isn't shown and doesn't stop the clock until you ask again. If the browser stops saving, the page says so, and gives no hint for the problems that a reload would bring back: the one that was open, and the miss that was to close the shift.

### Slips and practice

The page knows eight slips: a 100-second minute, an uncarried minute, a forgotten ident, a forgotten trail, an added crossfade, an ignored crossfade, a stale plan that misses an overrun, and a backward gap. It finds one that's made on only some lines, or at only one of two crossfades or overruns. It blames a miss on the first of these that explains it, or else on no slip.

1. You counted only the music, on a start or talk question. Your answer is exactly what forgetting both the ident and the trail gives, and no one slip gives it exactly too.
2. You made one slip, and your answer is what it gives, or up to two seconds less.
3. You made two slips together, and they give your answer exactly.

Where several would do, it prefers a slip that's made in a usual way: on one line or all, at every crossfade, or missing the latest overrun. Then it names the earliest of the eight.

A backward gap is talking for as long as your chosen order is too long. A link of 0:00 is never this slip, and beside another slip, the excess is the one that your sums gave. The closing graphic counts it as avoided when you rescue, unaided, an order that was too long.

Each slip that's named gets two practice cases, ahead of any others, and the next new problem is the first in line. Cases last from one shift to the next, and a fit works one off. A case of the backward gap is a rescue, even out of turn. If the order that you played has no trail, or no crossfade, a fit works off no case of a slip that needs one, and the closing graphic doesn't count that slip as avoided.

### Crossfades and songs

A crossfade lasts 3 to 6 seconds. Where a problem has two, the one between songs lasts 9 to 12. They're paired so that adding either or both is never taken for ignoring either or both, however you change a rescue, and even if you aim two seconds early.

A song question has six songs, with one that fits each plan. A case of the 100-second minute has a song for that slip on a single line, and one for what a calculator gives, with the slip on every line, after the last overrun. If two of those figures are the same, they share a song.

### Guests and the clock

Guests overrun from level three. You plan on standby for as long as you like, and then go live, with 75 seconds to answer, or 45 at level four. At level five, a second overrun follows after nine seconds, and leaves you at least 35. Time runs out when the guest finishes. The whole gap is then dead air, or a rescue's unchanged order plays with no link and is chopped, and no slip is named.

The clock runs only while some tab or window is showing the page, at the same speed with two, and goes on from where it stopped. It stands still while the page is closed, hidden, frozen or left for another address, and through any stall of a second or more.

For three seconds of running clock after any overrun, an answer that would have fitted only before it is handed back unmarked. In a rescue, that takes your changes and your link together. Any other answer is charted and marked against the new plan. If it's a miss, the slip that's explained, practiced and counted is looked for only in the plan before that overrun, and the page says how much the plan changed.

### The rescue

"How will you get out on time?" comes once you've solved a talk question that had a guest, and before the song question. None is dealt below level three.

It has a guest, your link, one song (two from level four), a trail, the ident and three spare songs. An overrun lasts up to 2:00. Until the last one there's room for a link of 0:10, and after it the order is too long even with no link. Swapping alone, one spare leaves a link of at least 0:10, and another is still too long. Dropping the trail alone is sometimes enough. If you change nothing, a backward gap and a stale plan are always named rightly.

You may drop the trail, swap the last song for a spare, do both or do neither, and your link may be 0:00. The ident always plays. A dropped trail takes its crossfade with it, and a spare keeps the crossfade of the song that it replaces.

Your changes show in the running order as you make them, with no sum done, and you can try them on standby. They and your typing survive an overrun, a hint and an answer that's handed back, but not a reload. From the link's field, Shift+Tab reaches them.

The verdict charts, marks and diagnoses the order that you chose, and no rescue is better than another. It says what you changed and which links fit. If none does, it says how much too long the order was, and gives a rescue that works.

### Shifts, and the problem that comes back

A shift is ten problems, or fewer if you end it. It closes with a graphic of how your shows ended, a row for each, and of your habits over that shift and the twenty problems before it. The graphic leaves out a total of 0:00.

If you miss any of a shift's first eight problems, or run out of time on one, its tenth is the earliest of those again. It's headed, for example, "Problem 10 of 10 · Problem 3 again". Otherwise the tenth is a new one. Nothing comes back from an earlier shift, even one that you ended early.

It comes back with the same question, running order, songs, overruns and time limit, whatever your level is by then, and on standby if it has a guest. Nothing is typed or selected, and your earlier answer and its lesson aren't shown. A tab that slept since its first showing can't answer it. It's marked like any other, but isn't a practice case, so it works none off. It takes the place of whatever was due, and the next shift's first question follows from it.

### The screen

The chart doesn't give the answer away beforehand. It comes into view when your answer or a replay starts to play, when time runs out, and when the verdict appears. That holds on any screen from 360 by 550 up, and with reduced motion. If the chart is taller than the screen, you see its end, and if it's already in view, the page doesn't scroll. The focus goes to the next button, even if that's below the screen.

A verdict that appears by itself can't be dismissed for three quarters of a second, so that a late press doesn't skip its lesson.

In high contrast, light or dark, played bars, climbed rungs and slipped marks are solid. What's chopped is hatched, dead air is dotted, and other rungs and cleared marks are hollow. The closing graphic's red bars stay red, in an outline.

### Old saves

A verdict that an earlier version saved keeps the slips that it named as its lesson, even if that answer would now be blamed on others. A saved problem keeps its songs and its crossfades. A miss that was saved before problems came back doesn't come back, so the earliest one since then does. A problem that such a version left on air can still come back as it was dealt.

## Limits

The page sees only your answer, so it can be wrong about the cause, and no lesson says that another slip gives the same answer.

- One slip that comes close can be named in place of two that are exact. An uncarried minute that puts you 2:00 out can be called a 100-second minute.
- Counting only the music can be called another slip if you also aim a second or two early, if it costs just 0:40, or on a song question or a rescue. One slip with an early aim can be called counting only the music.
- After a change to a rescue, a backward gap is named as another slip about one time in five.
- In an old save whose crossfades have other lengths, adding one can be confused with ignoring one.

Practice and the closing graphic can give you too much credit, or too little advice.

- Six songs can't stand for every slip, such as an uncarried minute on every line, and a fit counts as clearing those that had no song.
- At level five, a case of the backward gap isn't too long until its second overrun. An earlier fit still works it off, though the closing graphic doesn't count the slip as avoided.
- Running out of time isn't counted as a habit, so the closing graphic gives no advice about it.
- A miss on the problem that comes back can promise "the same kind of question", though a practice case of another kind is next.

The clock has some rough edges.

- It runs on behind the "Start over?" dialog, even if you then cancel.
- A reload or a change of tabs can give you back part of a second.
- With reduced motion, if time runs out as you type, a late Enter can skip the verdict, and you can't get its lesson back.

Your progress is only as safe as the browser's storage.

- If a save can't be read, has no answer or leaves no time for one, you start again from level one, with no message. The page doesn't offer the old save back.
- A hint is forgotten, and its problem can then raise your level, if the browser loses a save, as it may if it's killed, or if two tabs save in the same instant. An idle window saves every second while a guest is on air.
- While the browser refuses to save, a reload undoes a miss and gives you another try.
- With storage nearly full, a refused hint can promise one for the next problem, which is refused too.

Stet's pages are experimental. This one has been tried only in Chromium, where phones, their keyboards and high contrast were emulated. Nobody has tried whether the time limits suit a real presenter.

## The code

    stet test       # runs the tests, some of them in Chromium; --scripts adds those in test/
    stet prove      # proves the claims
    stet release    # writes the site to site/dist

| In site/src | What's there |
|-|-|
| rules/ | Problems, marking, diagnosis, dealing and progress, with their claims. It has no vars or views. Begin at problem.stet, and then read round.stet and drill.stet. |
| rules/old_saves.stet | The repairs that only an old save needs. |
| words/ | The questions, headlines and lessons. |
| views/ | The page's parts, each with its style sheet. |
| studio.stet, playback.stet | The saved drill, the page's phase, the running clock and the playback. |
| presenter.tests, rules/samples.tests | The page tests' shared helpers, and problems that were worked out by hand. |
| by_hand.tests, rules/pencil.tests | Presenters who do their own sums. Like the spec functions, they repeat the rules' arithmetic on purpose, so keep them apart from it. |

The scripts in test/ drive the built site in Chromium, for what a page test can't do: the Back button, a frozen tab and forced colors.

The page uses Stet's look, restyled as newsprint, and its dialog, with the browser's own radio buttons and checkbox for a rescue. It leaves out extra/data_table, because its rows are the bars of charts that share one axis and have one order. It leaves out widgets/shortcuts, because the focus moves to the next step and Enter takes it. It leaves out tabs, tooltips and toasts, because there's one screen at a time, and each figure or warning has to stay in view while you do the sums.
