.time-form { display: flex; flex-flow: row wrap; gap: 0.5rem 0.75rem; align-items: center; max-width: none }
.time-form label { font: 700 1.15rem var(--font-heading) }
.time-form input { width: 6.5rem; height: 2.75rem; font-size: 1.35rem; font-weight: 700; text-align: center }
.time-form input::placeholder { font-weight: 400 }
.time-form button { height: 2.75rem }
.time-form p { color: var(--soft-ink); font-size: 0.85rem }
.time-form [role="alert"] { color: var(--red) }

.crate { display: grid; grid-template-columns: repeat(auto-fill, minmax(15rem, 1fr)); gap: 0.5rem; outline: none }
.crate button {
  display: flex;
  gap: 0.6rem;
  align-items: center;
  width: 100%;
  height: 100%;
  padding: 0.45rem 0.7rem;
  border: 1px solid var(--bar);
  background: #fff;
  line-height: 1.25;
  text-align: left;
  white-space: normal;
}
.crate button:enabled:hover { border-color: var(--ink) }
.crate span { display: grid; flex: 1; font-size: 0.85rem }
.crate small { color: var(--soft-ink) }
.crate strong { font-size: 1.1rem }

@media (max-width: 34rem) {
  .crate { grid-template-columns: 1fr 1fr }
  .crate small, .crate button::before { display: none }
}

/* A seven-inch single. */
.crate button::before {
  content: "";
  flex: none;
  width: 1.7rem;
  height: 1.7rem;
  border-radius: 50%;
  background: radial-gradient(#fff 7%, var(--bar) 9% 27%, var(--ink) 29% 46%, #555 49%, var(--ink) 52%);
}
