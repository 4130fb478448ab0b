stop { transition: stop-color var(--step-time) }
.sun { fill: #fff6d2; transition: translate var(--step-time) }
.cloud { fill: #fff; opacity: 0.7; animation: drift 240s linear infinite }

@keyframes drift { from { translate: -110px } to { translate: 1070px } }
@media (prefers-reduced-motion: reduce) { .cloud { display: none } }
