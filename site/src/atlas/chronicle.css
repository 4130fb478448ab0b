.chronicle {
  position: absolute; top: 0; left: 0; display: flex; align-items: center; gap: 0.3em; width: auto; min-height: 0; padding: 0.1rem 0.6rem 0.2rem 0.1rem;
  border-radius: 0 0 6px; background: var(--paper); color: var(--red-ink); font-size: 0.85rem; line-height: 1.3;
}
.chronicle:hover { text-decoration: underline }

@media (max-width: 36rem) { .chronicle { position: static; order: -1; padding-block: 0.3rem } }
