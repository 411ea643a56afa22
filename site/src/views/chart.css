.chart { --names: 17.5rem; margin: 1rem 0; border-top: 1px solid var(--ink) }
.plot { position: relative; padding-top: 3rem }
.overlay { position: absolute; inset: 1.6rem 0 0 var(--names); pointer-events: none }
.overlay > div { position: absolute; top: 0; bottom: 0 }

figcaption {
  padding-top: 0.35rem;
  border-top: 1px solid var(--ink);
  color: var(--soft-ink);
  font-size: 0.78rem;
}

.tick { width: 0; border-left: 1px solid var(--rule); color: var(--soft-ink); font-size: 0.72rem }
.tick span { position: absolute; bottom: 100%; translate: -50% }
.on-the-hour { z-index: 1; border-color: var(--ink); color: var(--ink); font-weight: 700 }

.news {
  padding: 0.2rem 0.35rem;
  background: #efebe0;
  font-size: 0.65rem;
  font-weight: 700;
  letter-spacing: 0.1em;
  text-transform: uppercase;
}

.item {
  position: relative;
  display: grid;
  grid-template-columns: calc(var(--names) - 3.5rem) 3.5rem 1fr;
  align-items: center;
  min-height: 2.75rem;
  border-top: 1px dotted var(--bar);
}
.name { display: grid; font-size: 0.88rem; line-height: 1.25 }
.name small { color: var(--soft-ink); font-size: 0.76rem }
.length { padding-right: 0.6rem; font-size: 1.1rem; font-weight: 700; text-align: right }

.track { position: relative; height: 1.25rem }
.track > div { position: absolute; top: 0; bottom: 0 }

/* An outline takes no room, so even the shortest bar keeps its true width. */
.bar { outline: 1px solid #8d897f; outline-offset: -1px }

.unknown::after {
  content: "? →" / "";
  padding-left: 0.4rem;
  border-left: 2px solid var(--ink);
  font-weight: 700;
  line-height: 1.25rem;
  white-space: nowrap;
}

.starts { position: absolute; right: calc(100% + 0.3rem); font-size: 0.75rem; line-height: 1.25rem }

@media (max-width: 44rem) {
  .chart { --names: 0rem }
  .item { grid-template-columns: auto 1fr; gap: 0.2rem 0.75rem; align-items: start; padding: 0.35rem 0 }
  .length { font-size: 1rem; line-height: 1.1; text-align: left }
  .track { grid-column: 1 / -1 }
}
