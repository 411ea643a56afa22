.headline { outline: none }
.graphics { display: grid; grid-template-columns: 3fr 2fr; gap: 1.5rem 3rem; margin: 1.25rem 0 }
figure { padding-top: 0.5rem; border-top: 1px solid var(--ink); font-size: 0.88rem; line-height: 1.3 }
h3 { font: 700 1.2rem var(--font-heading) }
small, .legend { color: var(--soft-ink); font-size: 0.78rem }
.legend { margin: 0.1rem 0 0.5rem }
.legend span { white-space: nowrap }
li { border-top: 1px dotted var(--bar) }

.ending { display: grid; grid-template-columns: 1.5rem 2fr 4fr; align-items: center }
.cause { padding: 0.2rem 0 }
.sides div { display: grid; grid-column: 3; grid-template-columns: 1fr auto 1fr; gap: 0.6rem; font-size: 0.72rem }
.sides span:first-child { text-align: right }
.lane { position: relative; align-self: stretch; min-height: 2.05rem }
.lane::before { content: ""; position: absolute; inset: -1px auto 0 50%; z-index: 1; border-left: 1px solid var(--ink) }

.dot {
  position: absolute;
  top: calc(50% - 5px);
  left: calc(50% - 5px);
  z-index: 1;
  width: 11px;
  height: 11px;
  border: 1px solid var(--ink);
  border-radius: 50%;
  background: var(--ink);
}
.hinted { background: var(--paper) }

.miss { position: absolute; top: calc(50% - 0.55rem); left: 50%; height: 1.1rem; background: var(--bar) }
.miss b { position: absolute; left: 100%; padding: 0 0.25rem; font-size: 0.75rem; line-height: 1.1rem }
.early { right: 50%; left: auto }
.early b { right: 100%; left: auto }
.blamed .miss { background: var(--red) }
.blamed .cause, .blamed em { color: var(--red) }

.habit { display: grid; grid-template-columns: 1fr auto; gap: 0.15rem 0.75rem; padding: 0.35rem 0 }
.habit em, .habit small { text-align: right }
.habit em { font: italic 0.95rem var(--font-heading) }
.outcomes { display: flex; flex-wrap: wrap; gap: 2px; align-items: center }
.slipped, .cleared { display: inline-block; width: 0.7rem; height: 0.7rem }
.slipped { background: var(--red) }
.cleared { border-radius: 50%; background: var(--bar) }

footer { display: flex; flex-wrap: wrap-reverse; gap: 1rem 2rem; align-items: center; padding-top: 1rem; border-top: 1px solid var(--ink) }
q { display: block; font: italic 1.35rem / 1.25 var(--font-heading) }

@media (max-width: 52rem) {
  .graphics { grid-template-columns: 1fr }
}

/* Forced colors blank out every background but their own. The legend speaks of red bars, so those
   stay red, inside an outline that shows on any theme. */
@media (forced-colors: active) {
  .dot:not(.hinted), .miss, .slipped { background: CanvasText }
  .cleared { border: 1px solid CanvasText }
  .blamed .miss { forced-color-adjust: none; outline: 2px solid CanvasText; outline-offset: -2px }
  .miss b { forced-color-adjust: auto }
}
