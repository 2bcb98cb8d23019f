.preview { display: grid; gap: 0.4rem; overflow-wrap: anywhere }

.named { display: flex; flex-wrap: wrap; align-items: baseline; gap: 0.3rem 0.6rem }
.named ul { display: flex; flex: 1 1 16rem; flex-wrap: wrap; gap: 0.3rem; margin: 0; padding: 0; list-style: none }
.named li { margin: 0; padding: 0.1rem 0.5rem; border-radius: var(--radius); background: var(--secondary) }

[role="radiogroup"] { gap: 0.4rem 1.2rem; margin-inline-start: 0.4rem }
