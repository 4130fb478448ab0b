.road { padding: 0.5rem }
.frame { position: relative }
.picture { position: relative; aspect-ratio: 960 / 520; overflow: hidden; border-radius: 3px; isolation: isolate }
.layer { position: absolute; inset: 0 }
.cast { mix-blend-mode: multiply }
.picture :global(.backdrop) { transition: fill var(--step-time) }
.eyelids { border-radius: 50%; box-shadow: 0 0 0 50rem #1d2024, inset 0 0 3rem 1rem #1d2024; opacity: 0; animation: wake 1.3s ease-in }

/* East or west, one scene slides out as the next slides in. North or south, they zoom and fade. */
.heading-east { --ahead: 99.9% }
.heading-west { --ahead: -99.9% }
.walking .scene { animation: var(--step-time) ease-in-out both }
.walking .here { animation-name: slide-in }
.walking .behind { animation-name: slide-out }
.walking.heading-north .here { animation-name: appear }
.walking.heading-north .behind { animation-name: loom }
.walking.heading-south .here { animation-name: appear, recede }
.walking.heading-south .behind { animation-name: vanish }

@keyframes wake { from { inset: 50% -10%; opacity: 1 } 75% { opacity: 1 } to { inset: -30%; opacity: 0 } }
@keyframes slide-in { from { translate: var(--ahead) } }
@keyframes slide-out { to { translate: calc(-1 * var(--ahead)) } }
@keyframes appear { 0%, 25% { opacity: 0 } 85% { opacity: 1 } }
@keyframes vanish { 85% { opacity: 1 } to { opacity: 0 } }
@keyframes loom { 85% { opacity: 1 } to { scale: 1.7; opacity: 0 } }
@keyframes recede { from { scale: 1.7 } }

.walk, .hurry {
  position: absolute; gap: 0.25em; min-height: 2rem; padding: 0 0.75em;
  border: 1px solid #3a2e2655; border-radius: 1rem; background: var(--paper); color: var(--ink);
  box-shadow: 0 2px 6px #0004; text-transform: capitalize;
}
.walk span { display: flex }
@media (hover: hover) { .walk:enabled:hover { background: var(--red-ink); color: var(--paper) } }
.walk:disabled { visibility: hidden }
.to-north { left: 50%; top: 35%; translate: -50% }
.to-south { left: 50%; bottom: -0.35rem; translate: -50% }
.to-east { right: 1%; bottom: 6%; flex-direction: row-reverse }
.to-west { left: 1%; bottom: 6% }
.hurry { left: 1%; top: 2%; display: flex; align-items: center; gap: 0.4em }
.hurry:has(:disabled) { opacity: 0.6 }

footer { display: flex; align-items: center; justify-content: space-between; gap: 1rem; min-height: 2.9rem; padding: 0.4rem 0.4rem 0 }
footer p { margin: 0; line-height: 1.2 }
.narration { font-style: italic }
.narration b { margin-right: 0.3em; font-style: normal }
.daylight { flex: none; font-size: 0.85rem; color: var(--faded-ink); text-align: right }
.hours { display: flex; justify-content: end; gap: 2px; margin-bottom: 2px }
.hours i { width: 8px; height: 8px; border-radius: 50%; border: 1px solid var(--rule) }
.hours .lit { border-color: #c98f1b; background: #f0b93c }
@media (forced-colors: active) { .hours .lit { background: CanvasText } }

/* On a phone the buttons would hide the scenery, so they go under it. */
@media (max-width: 36rem) {
  .frame { display: grid; grid-template-columns: repeat(4, minmax(0, 1fr)); gap: 0.4rem }
  .picture { grid-column: 1 / -1; order: -2 }
  .walk, .hurry { position: static; min-height: 2.6rem; padding: 0; translate: none; box-shadow: none }
  .walk:disabled { visibility: visible; opacity: 0.3 }
  .to-west { order: -1 }
  .to-east { order: 1 }
  .hurry { grid-column: 2 / 4; order: 2; justify-content: center }
}

@media (prefers-reduced-motion: reduce) {
  .picture .layer { animation: none !important }
  .behind { display: none }
}
