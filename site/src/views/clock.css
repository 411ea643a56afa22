svg { width: 11.5rem; height: auto; margin: 0 auto }
.rim { fill: #fff; stroke: var(--ink) }
line { stroke: var(--ink) }
.second { fill: var(--rule) }
.lit { fill: var(--ink) }
text { fill: var(--soft-ink); font-size: 13px; text-anchor: middle }
.time { fill: var(--ink); font-size: 44px; font-weight: 700 }
.over { fill: var(--red) }
