.help { width: 40rem }
.help :global(dl.shortcuts) { display: block; columns: 2; column-gap: 2.5rem }
.help :global(dl.shortcuts > div) { padding-block: 0.15rem; break-inside: avoid }
h2 { outline: none; font-size: 1.5rem }
p { margin: 0.6rem 0; color: var(--ink); line-height: 1.35 }
footer { margin-top: 0.8rem; text-align: right }
