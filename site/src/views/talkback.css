.talkback { display: flex; flex-wrap: wrap; gap: 0.3rem 0.9rem; align-items: center; margin-bottom: 0.8rem }
.talkback p { flex: 1 1 14rem; font: italic 1.1rem / 1.3 var(--font-heading) }
.lamp { padding: 0.25rem 0.6rem; border: 1px solid }
[role="timer"] { font-size: 0.8rem }
[role="timer"] b { font-size: 1.5rem }

.running { color: var(--red) }
.running .lamp { border-color: var(--red); background: var(--red); color: #fff }
.running p { animation: call 1.5s ease-out }

@media (max-width: 44rem) {
  .talkback { justify-content: space-between }
  .talkback p { flex-basis: 100%; order: 1; min-height: 2lh }
}

@keyframes call {
  from { background: #b9201a40 }
}
