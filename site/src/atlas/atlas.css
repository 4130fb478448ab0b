.atlas { display: grid; gap: 0.5rem }
header { display: flex; flex-wrap: wrap; align-items: center; justify-content: space-between; gap: 0 1rem }
.plate { display: grid; gap: 0.5rem; padding: 0; margin: 0 }

.legend { display: grid; grid-template-columns: repeat(4, minmax(0, 1fr)); gap: 0.4rem }
.caption {
  display: flex; align-items: center; justify-content: center; gap: 0.3em;
  padding: 0.2rem; background: var(--tint); font-size: 0.85rem; line-height: 1.1;
}
.caption svg { flex: none; width: 0.7em; fill: var(--ink) }
