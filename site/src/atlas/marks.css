path { fill: none; stroke: var(--ink); stroke-width: 2; stroke-linecap: round; stroke-linejoin: round }
.cross { opacity: 0.35 }
.outline { stroke-width: 3.5; stroke-dasharray: 7 6 }
.home { stroke: var(--red-ink); stroke-width: 3 }
.footsteps { stroke: var(--red-ink); stroke-width: 3.5; stroke-dasharray: 0 6 }
.flag { fill: #f9c425; stroke-width: 1.6 }

.pin { fill: #c9301d; filter: drop-shadow(2px 2px 1px #0006); animation: stick 0.2s ease-in }
.glint { fill: #fff9 }

@keyframes stick { from { translate: 6px -22px; opacity: 0 } }
