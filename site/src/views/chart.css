.chart { --names: 17.5rem; --note-height: 3.9rem; margin: 1rem 0; border-top: 1px solid var(--ink) }
.plot { position: relative; padding-top: 3rem }
#plot-end { position: absolute; bottom: 0; width: 1px; height: 1px }
.overlay { position: absolute; inset: 1.6rem 0 0 var(--names); pointer-events: none }
.overlay > div { position: absolute; top: 0; bottom: 0 }

figcaption {
  padding-top: 0.35rem;
  border-top: 1px solid var(--ink);
  color: var(--soft-ink);
  font-size: 0.78rem;
}

.tick { width: 0; border-left: 1px solid var(--rule); color: var(--soft-ink); font-size: 0.72rem }
.tick span { position: absolute; bottom: 100%; translate: -50% }
.on-the-hour { z-index: 1; border-color: var(--ink); color: var(--ink); font-weight: 700 }

.news {
  padding: 0.2rem 0.35rem;
  background: #efebe0;
  font-size: 0.65rem;
  font-weight: 700;
  letter-spacing: 0.1em;
  text-transform: uppercase;
}

.item {
  position: relative;
  display: grid;
  grid-template-columns: calc(var(--names) - 3.5rem) 3.5rem 1fr;
  align-items: center;
  min-height: 2.75rem;
  border-top: 1px dotted var(--bar);
}
.name { display: grid; font-size: 0.88rem; line-height: 1.25 }
.name small { color: var(--soft-ink); font-size: 0.76rem }
.length { padding-right: 0.6rem; font-size: 1.1rem; font-weight: 700; text-align: right }

.dropped { color: var(--soft-ink) }
.dropped .name > * { text-decoration: line-through }
.dropped .kicker { position: absolute; background: var(--paper) }

.track { position: relative; height: 1.25rem }
.track > div { position: absolute; top: 0; bottom: 0 }

/* An outline takes no room, so even the shortest bar keeps its true width. */
.bar {
  outline: 1px solid #8d897f;
  outline-offset: -1px;
  background: #ece9e1;
  transition: left 0.4s ease-out, width 0.4s ease-out;
}
.plot:not(.answered) .slot ~ .item .bar { outline-style: dashed }
.kind-overrun .bar { background: repeating-linear-gradient(45deg, #8d897f 0 1px, #ece9e1 1px 4px) }
.heard { background: var(--bar) }
.kind-overrun .heard { background: repeating-linear-gradient(45deg, #57534c 0 1px, var(--bar) 1px 4px) }
.slot .heard { background: #57534c }
.lost {
  background: repeating-linear-gradient(135deg, var(--red) 0 1.5px, var(--paper) 1.5px 4px);
  outline: 1px solid var(--red);
  outline-offset: -1px;
}
.silence { background: radial-gradient(#b9201a80 0.7px, #b9201a12 1px) 0 0 / 4px 4px }

.playhead::before {
  content: "";
  position: absolute;
  inset: 0 -4px 0 -5px;
  background: var(--ink);
  clip-path: polygon(0 0, 100% 0, 5px 7px, 5px 100%, 4px 100%, 4px 7px);
}

.answered { padding-bottom: var(--note-height) }
.overlay > .annotation { inset: auto 0 0; z-index: 2; height: var(--note-height); color: var(--red) }
.overlay > .annotation.fits { color: var(--ink) }
.bracket { position: absolute; top: 0; height: 0.4rem }
.bracket::before { content: ""; position: absolute; inset: 0 -1px 0 0; border: solid; border-width: 0 1px 1px }
.annotation p {
  position: absolute;
  top: 0.4rem;
  padding: 0.45rem 2.9rem 0 0;
  font: italic 0.95rem / 1.2 var(--font-heading);
  text-align: right;
}
.annotation strong { display: block; font: 700 0.9rem / 1.3 var(--font-sans) }
.annotation span { background: var(--paper) }
.annotation p::after {
  content: "";
  position: absolute;
  top: 0;
  right: -1px;
  width: 2.5rem;
  height: 1.05rem;
  border: solid;
  border-width: 0 1px 1px 0;
  border-bottom-right-radius: 1rem;
}
.annotation .on-right { right: 0; padding: 0.45rem 0 0 2.9rem; text-align: left }
.annotation .on-right::after { left: 0; scale: -1 1 }

.unknown::after {
  content: "? →" / "";
  padding-left: 0.4rem;
  font-weight: 700;
  line-height: 1.25rem;
  white-space: nowrap;
}

.starts {
  position: absolute;
  right: calc(100% + 0.3rem);
  z-index: 2;
  margin-top: 0.2rem;
  font-size: 0.75rem;
  line-height: 0.85rem;
  background: var(--paper);
}

@media (prefers-reduced-motion: reduce) {
  .bar { transition: none }
}

/* On a phone, each bar goes under its name and has the whole width. */
@media (max-width: 44rem) {
  .chart { --names: 0rem; --note-height: 5.9rem }
  .item { grid-template-columns: 2.6rem 1fr; align-items: baseline; min-height: 3.1rem; padding: 0.2rem 0 }
  .name { display: flex; flex-wrap: wrap; gap: 0 0.4rem; align-items: baseline }
  .name > *, .length { z-index: 2; background: var(--paper) }
  .length { order: -1; padding: 0; font-size: 1rem; line-height: 1.2; text-align: left }
  .track { grid-column: 1 / -1; align-self: end }

  /* A song takes two lines whatever its title, so that a swap doesn't move the controls. */
  .rescue .kind-song .name { flex-direction: column }
}

/* Forced colors blank out every background but their own. What was played is solid, so that only
   what was chopped is hatched. */
@media (forced-colors: active) {
  .heard, .kind-overrun .heard, .slot .heard, .playhead::before { background: CanvasText }
  .lost, .silence { forced-color-adjust: none }
  .lost { background: repeating-linear-gradient(135deg, CanvasText 0 1.5px, Canvas 1.5px 4px); outline-color: CanvasText }
  .silence { background: radial-gradient(CanvasText 0.7px, transparent 1px) 0 0 / 4px 4px }
}
