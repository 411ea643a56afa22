# Finish on the Hour

A back-timing drill for volunteer radio presenters. It shows the last minutes of an invented show, and asks when the final track must start, how long you can talk, or which song fits the gap. Your answer plays out on a chart. If it leaves dead air or runs into the news, the page looks for the slip that would give that answer, shows you the sums, and deals more cases like it.

    stet run        # serves it at http://127.0.0.1:8080
    stet test       # runs the tests, some of them in Chromium
    stet prove      # proves the claims
    stet release    # writes the site to site/dist

It's written in Stet, whose pages are experimental, and building it needs Node 22.15 or later. There's no server, and progress is kept in the browser. It has been tried only in Chromium.

## How to use it

The clock counts minutes and seconds past the hour, so the news is at 60:00. Type a time as `56:15`, `56.15` or `5615`, and a length as `1:35` or as plain seconds. An answer that can't be read or played is handed back unmarked.

The brief leaves these open, and this is how the page settles them.

- **A fit** ends on the hour, or up to two seconds before it. One second over is a chop.
- **Levels.** There are five, each with three rungs. An unaided fit climbs a rung. A miss costs one, but never a level. After a hint, the answer counts neither way.
- **Slips.** It knows seven: a 100-second minute, an uncarried minute, a forgotten ident or trail, a crossfade that's added or ignored, and an overrun that isn't counted. It also finds two made together. Each comes back until you've solved two like it unaided. It only sees your answer, so it can be wrong about the cause. Where two slips give the same answer, it names the earlier in that list.
- **Guests** overrun from level three. Plan on standby for as long as you like, then go live, and you have 75 seconds, or 45 at level four. At level five, a second overrun follows after nine seconds. An answer that it overtakes by under three seconds isn't marked. If time runs out, the gap becomes dead air. A hint stops the clock, and closing the page pauses it.
- **A shift** is ten problems, or fewer if you end it. It closes with a graphic of how your shows ended, and of your habits over that shift and the twenty problems before it.

## The rules that it keeps

**Every problem has a workable answer.** It's proved that every problem has an answer that's accepted, including after each overrun, and that each crate of songs that's dealt has one that fits. A saved problem is checked as it's loaded. That dealing always finishes, and never panics on the way, is only tested, on about a thousand deals.

**Any answer that fits is accepted.** It's proved, for each kind of question, that an answer is accepted just when the show would end from 59:58 to 60:00, and that an open problem marks it as a fit. Reading what you type is only tested.

**The chart and the marking agree to the second.** The bars are laid out forward and the marking counts backward. It's proved that each bar has its item's length and overlap, that the last one ends on the second that was marked, and that the annotation's span runs from there to the hour. Turning those seconds into pixels and words is only tested, by measuring the drawn chart against its axis.

**Problems solved after a hint never raise your level.** It's proved that asking for a hint is recorded, that no later move in that problem forgets it or changes your rung, and that you climb only by an unaided fit to an open problem. That the hint shows only once it's recorded, and that a reload or a second tab remembers it, are only tested.

It's also proved that no slip is found in a fit, and that the working which is blamed for a miss comes within two seconds of your answer. Whether that working is what its slip's name says is only tested. So are the choice of practice, the running clock and the closing graphic.

## The code

| In site/src | |
|-|-|
| rules/ | Problems, marking, diagnosis, dealing and progress, with their claims. It has no vars or views. Begin at problem.stet |
| words/ | The headlines and explanations |
| views/ | The page's parts, each with its style sheet |
| studio.stet, playback.stet | The saved drill, the running clock and the playback |

The page uses Stet's look, restyled as newsprint, and its dialog. It leaves out extra/data_table, because its rows are the bars of charts that share one axis and have one order. It leaves out widgets/shortcuts, because the focus moves to the next step and Enter takes it. It leaves out tabs, tooltips and toasts, because there's one screen at a time, and each figure or warning has to stay in view while you do the sums.
