form { display: flex; flex-flow: row wrap; align-items: end; gap: 0.6rem; max-width: none }
form label { flex: 1 1 10rem; min-width: 0 }
form select, form :global(input) { width: 100%; min-width: 0 }
form button { align-self: end }
form small { flex-basis: 100% }

.bans { margin: 0; padding: 0; list-style: none; outline: none }

.bans li {
  display: grid;
  grid-template-columns: minmax(0, 1fr) minmax(0, 1fr) auto;
  align-items: center;
  gap: 0 0.6rem;
  margin: 0;
  padding-block: 0.25rem;
  border-top: 1px solid var(--border);
}

.bans input { color: var(--muted-foreground) }
.impossible { margin: 0.2rem 0 }

@media (max-width: 40rem) {
  .bans li { grid-template-columns: minmax(0, 1fr) auto }
  .bans input { grid-area: 2 / 1 / 3 / 3; margin-inline-start: -0.5rem }
}
