ol { display: grid; grid-template-columns: repeat(auto-fill, minmax(6.2rem, 1fr)); gap: 0.4rem; margin: 0.5rem 0; padding: 0; list-style: none }
li { display: grid; margin: 0 }
.judgment, .blame { margin-block: 0.2rem 0; line-height: 1.25 }
.blame { color: var(--red-ink) }

.clue {
  --sketch-height: 3.2rem;
  display: grid; grid-template: auto 1fr / 100%; align-items: start; gap: 0.2rem; padding: 0.3rem; border: 1px solid var(--rule);
  border-radius: 4px; background: var(--cream); font-size: 0.85rem; line-height: 1.1; text-align: center; white-space: normal;
}
.clue:hover { border-color: var(--red-ink) }
.clue[aria-pressed="true"] { border-color: var(--red-ink); box-shadow: 0 0 0 1.5px var(--red-ink) }
small { color: var(--faded-ink); font-size: 0.75rem; font-style: italic }
.bar { width: 100%; height: auto }
.before { fill: #e0a08f }
.after { fill: var(--cloth) }
