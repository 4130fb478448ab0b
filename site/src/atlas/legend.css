.legend { display: grid; grid-template-columns: repeat(4, minmax(0, 1fr)); gap: 0.4rem; container-type: inline-size }
.entry {
  position: relative; display: grid; grid-template: auto 1fr / 100%; align-items: stretch; gap: 0.15rem; padding: 0.2rem 0 0; overflow: hidden;
  border: 1px solid var(--rule); border-radius: 4px; background: var(--cream); color: inherit; opacity: 1; forced-color-adjust: none;
}
.entry:enabled:hover { border-color: var(--red-ink) }
.entry[aria-pressed="true"] { border-color: var(--red-ink); box-shadow: 0 0 0 1px var(--red-ink) }
.entry:enabled::before {
  content: ""; position: absolute; top: 4px; left: 4px; width: 16px; height: 16px; border: 1px solid var(--faded-ink);
  border-radius: 3px; background: var(--cream); color: #fff; font-size: 12px; line-height: 14px; text-align: center;
}
.entry:enabled[aria-pressed="true"]::before { content: "✓"; border-color: var(--red-ink); background: var(--red-ink) }
.caption {
  display: flex; align-items: center; justify-content: center; gap: 0.3em;
  padding: 0.2rem; background: var(--tint); color: var(--ink); font-size: 0.85rem; line-height: 1.1; overflow-wrap: anywhere;
}

/* An automatic dark theme makes ink pale but keeps the tints, so this makes it dark again. */
.caption > :global(*) { filter: brightness(0); opacity: 0.8 }
.caption svg { flex: none; width: 0.7em; fill: var(--ink) }
@container (max-width: 25rem) {
  .caption { flex-direction: column; justify-content: start; gap: 0.1em; padding-inline: 0; font-size: 0.8rem }

  /* If a sketch were smaller both ways, an automatic dark theme would invert it as an icon. */
  .entry { --sketch-height: 66px }
}
