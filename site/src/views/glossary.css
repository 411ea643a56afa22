section { margin-top: 1.75rem; padding-top: 0.4rem; border-top: 1px solid var(--ink) }
dl { display: grid; grid-template-columns: repeat(auto-fit, minmax(13rem, 1fr)); gap: 0.6rem 1.75rem; margin: 0.3rem 0 0 }
dl > div { display: block }
dt { color: var(--ink); font: 700 1rem / 1.35 var(--font-heading) }
dd { margin: 0; color: var(--soft-ink); font: 0.95rem / 1.35 var(--font-heading) }
