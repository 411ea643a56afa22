.desk { display: grid; grid-template-columns: minmax(0, 1fr) 15.5rem; gap: 2rem 1.5rem }
aside { display: grid; gap: 1.1rem; align-content: start; padding-left: 1.5rem; border-left: 1px solid var(--rule) }

#question { scroll-margin-top: 1rem }

/* The verdict takes the question's place, and the chart shouldn't jump when it does. */
header .prose { min-height: 2lh }

@media (max-width: 62rem) {
  .desk { grid-template-columns: minmax(0, 1fr) }
  aside { grid-template-columns: repeat(auto-fit, minmax(14rem, 1fr)); padding: 0; border: 0 }
}
