.atlas { display: grid; gap: 0.5rem; align-self: start; position: sticky; top: 0.5rem }
header { display: flex; flex-wrap: wrap; align-items: center; justify-content: space-between; gap: 0.3rem 1rem }
header :global([role="tab"]) { gap: 0.1rem }
.plate { display: grid; gap: 0.5rem; padding: 0; margin: 0 }

.page-picker { display: flex; align-items: center; gap: 0.3rem; font-size: 0.85rem }
.page-picker > span { flex: none; width: 4.2em; color: var(--faded-ink) }
.page-picker .segmented { position: relative; display: flex; flex: 0 1 auto; flex-wrap: wrap; min-width: 0 }
.page-picker button { min-height: 1.7rem; padding: 0 0.3rem; font-size: inherit; opacity: 1 }
.page-picker [aria-pressed="false"] + [aria-pressed="false"] { border-radius: 0; box-shadow: -1px 0 var(--rule) }
.page-picker button[aria-pressed="true"] { color: var(--red-ink) }

/* No selector finds the page that begins a row, so this strip hides its line, but not its rings. */
.page-picker .segmented::before { content: ""; position: absolute; inset: 3px auto 3px 1px; width: 2px; background: inherit }
.page-picker button:is([aria-pressed="true"], :focus-visible) { position: relative }

.marked-map { position: relative; display: grid }

@media (max-width: 36rem) { .page-picker button { min-height: 2.2rem } }
