.window { fill: var(--window, #4c5c66) }
.courses { fill: none; stroke: #2b1a10; stroke-width: 1.6; opacity: 0.22 }
