footer { display: flex; align-items: center; justify-content: space-between; gap: 1rem }
.verdict { margin-block: 0; outline: none; line-height: 1.2 }
.verdict strong { color: var(--red-ink); font-size: 1.25rem; font-style: italic }
