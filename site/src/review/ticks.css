h3 { margin: 0.6rem 0 0.2rem; font-size: 1rem; font-style: italic; font-weight: 600 }
ul { margin: 0; padding: 0; list-style: none; font-size: 0.95rem; line-height: 1.3 }
li { position: relative; margin: 0; padding-left: 1.2em }
li::before { content: "?" / ""; position: absolute; left: 0; width: 1em; color: var(--faded-ink); font-weight: 600; text-align: center }
.right::before { content: "✓" / ""; color: #3d6b35 }
.mistaken::before { content: "✗" / ""; color: var(--red-ink) }
i { color: var(--faded-ink) }
