.notebook { display: grid; grid-template-columns: minmax(0, 1fr) auto; gap: 0.8rem }
.pages { display: flex; flex-wrap: wrap; gap: 0.5rem 1.1rem; margin-top: 0.35rem }
h3 { margin: 0 0 0.3rem; border-bottom: 1px solid; color: var(--red-ink); font-size: 0.9rem; font-weight: 400 }
.abroad h3 { color: var(--faded-ink) }
ul { display: flex; flex-wrap: wrap; gap: 0.35rem; margin: 0; padding: 0; list-style: none }
ul li { display: flex; margin: 0; animation: jot 0.5s calc(var(--step-time) * 0.6) backwards }

.note {
  --sketch-height: 3.2rem;
  position: relative; display: grid; grid-template-columns: 100%; align-content: start; gap: 0.15rem; width: 5.7rem; padding: 0.2rem; border: 1px solid var(--rule);
  border-radius: 3px; background: var(--cream); font-size: 0.8rem; line-height: 1.1; text-align: center; white-space: normal;
}
.note:hover, .note[aria-pressed="true"] { border-color: var(--red-ink) }
.note[aria-pressed]::before {
  content: ""; position: absolute; top: 5px; left: 5px; width: 16px; height: 16px; border: 1px solid var(--faded-ink);
  border-radius: 3px; background: var(--cream); color: #fff; font-size: 12px; line-height: 14px;
}
.note[aria-pressed="true"]::before { content: "✓" / ""; border-color: var(--red-ink); background: var(--red-ink) }
.tick { color: var(--red-ink) }
.tick::before { content: "✓ " }
.unentered { max-width: 12rem; margin: 0.3rem 0 0; color: var(--faded-ink); font-size: 0.8rem; font-style: italic; line-height: 1.15 }
.advice { flex: 1 1 14rem; align-self: center; margin: 0; color: var(--faded-ink) }
.advice b { color: var(--ink) }

figure { width: 7.5rem; margin: 0; color: var(--faded-ink); font-size: 0.8rem; text-align: center }
figure svg * { vector-effect: non-scaling-stroke }
rect { fill: #a63d2f1a; stroke: var(--faded-ink); stroke-dasharray: 3 3 }
rect.abroad { fill: none }
.route { fill: none; stroke: var(--ink); stroke-width: 2; stroke-linejoin: round }
.woke { fill: var(--paper); stroke: var(--ink) }
.now { fill: var(--red-ink) }

@keyframes jot { from { opacity: 0; scale: 1.25; rotate: -6deg } }

/* On a phone her route goes beside the heading, and the sketches take the whole width under it. */
@media (max-width: 30rem) {
  .notebook { align-items: center; row-gap: 0 }
  .notebook > div { display: contents }
  figure { grid-area: 1 / 2; display: flex; flex-direction: row-reverse; align-items: center; width: auto }
  figure svg { width: 4.5rem }
  .pages { grid-column: 1 / -1; margin: 0 }
  .page { width: 100% }
  ul { display: grid; grid-template-columns: repeat(auto-fill, minmax(5rem, 1fr)) }
  .note { width: 100% }
  .unentered { max-width: none }
}
