@import "stet/look";

@palette { color: #b9201a; gray: warm; buttons: ink }

/* Ink on newsprint. Red is kept for what went wrong, and for being on air. */
:root {
  color-scheme: light;
  --paper: #faf7f0;
  --ink: #1b1a18;
  --soft-ink: #5f5b54;
  --rule: #d9d4c8;
  --bar: #b3afa6;
  --red: #b9201a;
  --background: var(--paper);
  --ring: var(--ink);
  --radius: 0px;
  --font-sans: "Franklin Gothic Book", "Helvetica Neue", Arial, "Liberation Sans", sans-serif;
  --font-heading: Georgia, "Times New Roman", "Liberation Serif", serif;
}

body { color: var(--ink); font-variant-numeric: lining-nums tabular-nums }
h1, h2, h3, p, ol, ul, figure { margin: 0 }
ol, ul { padding: 0; list-style: none }
li { margin: 0 }

.paper { max-width: 76rem; margin: 0 auto; padding: 1rem clamp(1rem, 3vw, 2.5rem) 3rem }

.masthead {
  display: flex;
  flex-wrap: wrap;
  gap: 0 2rem;
  align-items: baseline;
  justify-content: space-between;
  margin-bottom: 1.25rem;
  padding-bottom: 0.4rem;
  border-bottom: 4px double var(--ink);
}
.masthead h1 { font: 700 clamp(1.6rem, 4vw, 2.3rem) / 1.2 var(--font-heading); letter-spacing: -0.02em }
.masthead p { font: italic 1rem var(--font-heading); color: var(--soft-ink) }

.kicker { font: 700 0.7rem / 1.5 var(--font-sans); letter-spacing: 0.1em; text-transform: uppercase }
.headline { margin: 0.15rem 0 0.35rem; font: 700 clamp(1.55rem, 3.6vw, 2.5rem) / 1.12 var(--font-heading) }
.prose { max-width: 46rem; font: 1.15rem / 1.4 var(--font-heading) }

.actions { display: flex; flex-wrap: wrap; gap: 0.5rem 0.75rem; align-items: center; margin-top: 0.9rem }
.actions small { flex: 1 1 14rem; color: var(--soft-ink); font-size: 0.85rem }

.colophon { margin-top: 2rem; padding-top: 0.5rem; border-top: 1px solid var(--rule); color: var(--soft-ink); font-size: 0.78rem }
.colophon .link { color: inherit; font: inherit; text-decoration: underline }
