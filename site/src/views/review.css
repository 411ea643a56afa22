.review { display: flex; flex-wrap: wrap; gap: 1rem 2.5rem; margin-top: 1.25rem }
.late-change { flex: 1 1 100%; padding-left: 0.75rem; border-left: 2px solid var(--red); font: 1.05rem / 1.4 var(--font-heading) }
.lesson { flex: 1 1 18rem }
.lesson .kicker { color: var(--red) }
.lesson h3 { font: 700 1.4rem / 1.3 var(--font-heading) }
.lesson h3 + p { margin-bottom: 0.6rem; font: 1.05rem / 1.4 var(--font-heading) }

.workings { display: grid; flex: 1 1 22rem; gap: 0.9rem; align-content: start; max-width: 30rem }
.hint { max-width: 30rem; margin-top: 1rem }
.hint p { margin-bottom: 0.5rem; font: 1.05rem / 1.4 var(--font-heading) }

li {
  display: flex;
  gap: 1rem;
  align-items: baseline;
  justify-content: space-between;
  padding: 0.2rem 0;
  border-top: 1px solid var(--rule);
}
li small { flex: none; color: var(--soft-ink) }
.sum { font-size: 0.95rem; text-align: right }
.wrong { color: var(--red) }
