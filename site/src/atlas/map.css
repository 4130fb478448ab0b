.map { display: block; width: 100%; user-select: none }
path { stroke-linejoin: round; stroke-linecap: round }
text { text-anchor: middle; fill: var(--ink) }
.overprint { pointer-events: none }

.ripple { fill: none; stroke: #a9c6c4 }
.calm { fill: none; stroke: var(--sea) }
.coast { fill: none; stroke: var(--ink); stroke-width: 1.5 }
.roads { fill: none; stroke: #fffaf0; stroke-width: 1.3; opacity: 0.75 }
.river { fill: none; stroke: #2f74ab; stroke-width: 3.8 }
.peak, .rose { fill: var(--paper); stroke: var(--ink); stroke-width: 1 }
.shaded { fill: #6f5f4f; stroke: none }
.rose text { stroke: none; font-size: 13px }

.district { fill: var(--tint); stroke: #6b5a4a; stroke-width: 0.7; transition: fill 0.35s }
.district.faded { fill: color-mix(in srgb, var(--tint) 30%, #f1ede3) }
.district.unreached { fill: var(--paper) }
.district[tabindex="0"] { cursor: pointer }
.district[tabindex="0"]:hover, .district:focus-visible { filter: brightness(0.9) saturate(1.5) }
.district:focus { outline: none }
.district:focus-visible { stroke: var(--red-ink); stroke-width: 4 }
.lettering.faded { opacity: 0.55 }
.symbol { fill: var(--ink); opacity: 0.75 }
.birthplace { fill: var(--paper); stroke: var(--ink); stroke-width: 1.2 }
.name { font-size: 13px; stroke: #faf3e199; stroke-width: 2.5; stroke-linejoin: round; paint-order: stroke }
