.estimate { display: grid; gap: 0.4rem; color: var(--muted-foreground) }
.estimate p { margin: 0 }
.estimate :global(input) { display: inline-block; width: 4rem; margin-inline: 0.45rem; text-align: center }

.cards { display: grid; grid-template-columns: repeat(auto-fill, minmax(min(16rem, 100%), 1fr)); gap: 0.75rem }

.setting-card {
  display: flex;
  flex-direction: column;
  gap: 0.3rem;
  min-width: 0;
  padding: 0.6rem;
  border: 1px solid var(--border);
  border-radius: var(--radius);
}

.setting-card.new { border-style: dashed; border-color: var(--input) }
.setting-card p { margin: 0.4rem; font-size: 0.9rem }
header, .value-row { display: flex; flex: 1; align-items: center; gap: 0.2rem; min-width: 0 }
header { flex: none }
header input { font-weight: 600 }
button { flex: none }
.value-row .extra { flex: none; width: 3.2rem; text-align: end }

.values { gap: 0; margin: 0 }
.values :global(li) { min-height: 0; padding: 0; gap: 0; border: 0; box-shadow: none }

form { display: grid; grid-template-columns: minmax(0, 1fr) auto; gap: 0.35rem; margin-top: auto; padding-top: 0.3rem }
form :global(input) { width: 100%; min-width: 0 }
form small { grid-column: 1 / -1 }
