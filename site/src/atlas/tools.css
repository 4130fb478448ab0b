footer { display: flex; flex-wrap: wrap; align-items: center; justify-content: space-between; gap: 0.3rem 1rem }

@media (max-width: 36rem) { .declare { flex: auto } }
