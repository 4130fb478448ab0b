.progress { display: flex; align-items: center; gap: 4px; margin: 0 auto 0 0 }
.progress span { margin-left: 0.4em }
.progress i { width: 11px; height: 11px; border: 1px solid #faf3e199; border-radius: 50% }
.found { background: #f0b93c }
.next-door { background: linear-gradient(90deg, #f0b93c 50%, transparent 50%) }
.lost { background: var(--red-ink) }
@media (forced-colors: active) { .progress i { border-color: CanvasText; forced-color-adjust: none } }

.ledger { width: 40rem }
.ledger :global(:is(table, thead, tr, th, td)) { background: var(--paper) }
hgroup { text-align: center }
h2 { color: var(--red-ink); font-size: 2rem }
.total { color: var(--ink); font-size: 1.2rem }
.postcards { display: flex; margin: 1.2rem 0 }
.postcards div { flex: 1; display: grid; border: 4px solid #fff; box-shadow: 0 1px 5px #0005; rotate: -3deg }
.postcards div:nth-child(even) { rotate: 4deg }
footer { display: flex; flex-wrap: wrap; justify-content: end; gap: 0.5rem; margin-top: 1rem }
