section { padding-top: 0.4rem; border-top: 1px solid var(--ink); font-size: 0.85rem; line-height: 1.3 }
p, small { color: var(--soft-ink) }
p { margin-top: 0.3rem }
small { flex: none; font-size: 0.75rem }

li { display: flex; gap: 0.5rem; align-items: center; justify-content: space-between; padding: 0.35rem 0 }
li + li { border-top: 1px solid var(--rule) }
li div { display: grid }

.ladder b { color: var(--soft-ink); font: 1rem / 1.2 var(--font-heading) }
.ladder [aria-current="true"] b { color: var(--ink); font-size: 1.2rem; font-weight: 700 }

.rungs { display: flex; gap: 3px }
.rungs i { width: 0.7rem; height: 0.7rem; border: 1px solid var(--bar) }
[aria-current="true"] .rungs i { border-color: var(--ink) }
.rungs .climbed { border-color: var(--ink); background: var(--ink) }

.practice { color: var(--red) }

@media (forced-colors: active) {
  .rungs .climbed { background: CanvasText }
}
