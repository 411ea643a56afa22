.changes { display: grid; grid-template-columns: 1fr auto; gap: 0.5rem; margin-bottom: 1rem }
.songs { display: grid; grid-template-columns: repeat(4, minmax(0, 1fr)); gap: 0.5rem; margin: 0; padding: 0; border: 0 }
legend { height: 1.4rem; margin: 0; padding: 0 }
.drop { margin-top: 1.4rem }

label {
  display: flex;
  gap: 0.55rem;
  align-items: center;
  width: auto;
  min-height: 2.75rem;
  padding: 0.35rem 0.6rem;
  border: 1px solid var(--bar);
  background: #fff;
  font-size: 0.85rem;
  line-height: 1.25;
  cursor: pointer;
}
label:hover, label:has(:checked) { border-color: var(--ink) }
label:has(:checked) { box-shadow: inset 0 0 0 1px var(--ink) }
input { flex: none; margin: 0 }
strong { font-size: 1.1rem }
small { color: var(--soft-ink); font-size: 0.75rem }
cite { display: block; font-size: 0.8rem; font-style: normal }

@media (max-width: 44rem) {
  .changes { grid-template-columns: 1fr }
  .songs { grid-template-columns: repeat(2, minmax(0, 1fr)) }
  .drop { margin-top: 0 }
}
