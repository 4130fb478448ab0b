.leg { fill: none; stroke: #43342b; stroke-width: 6; stroke-linejoin: round; transform-origin: 0 -40px }

.walking .figure { animation: bob 0.15s ease-in-out infinite alternate }
.walking .leg { animation: tread 0.3s ease-in-out infinite alternate }
.walking .side-on .leg { animation-name: stride }
.walking .leg.other { animation-direction: alternate-reverse }

@keyframes bob { to { translate: 0 -2.5px } }
@keyframes tread { to { translate: 0 -8px } }
@keyframes stride { from { rotate: -22deg } to { rotate: 22deg } }
