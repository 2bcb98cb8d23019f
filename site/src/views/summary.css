.summary {
  display: grid;
  grid-template-columns: repeat(auto-fit, minmax(min(19rem, 100%), 1fr));
  gap: 1rem;
}

.figure {
  display: grid;
  grid-template-columns: 1fr auto;
  gap: 0.15rem 1rem;
  padding: 0.9rem 1.1rem;
  border: 1px solid var(--border);
  border-radius: var(--panel-radius);
  background: var(--card);
}

.figure > * { margin: 0 }
h2 { font-size: 0.85rem; font-weight: 500; color: var(--muted-foreground) }
.headline { grid-column: 1; color: var(--muted-foreground); font-variant-numeric: tabular-nums }
.headline strong { font-size: 1.7rem; letter-spacing: -0.02em; color: var(--foreground) }
.aside { grid-area: 1 / 2 / 3; align-self: center; gap: 0.15rem; font-size: 0.8rem; color: var(--muted-foreground) }
.aside .input { width: 6.5rem; padding-inline-end: 0.6rem }
.aside :global(input) { min-width: 0; text-align: end }
.percent { font-size: 1.7rem; font-weight: 600; color: var(--primary-text) }
.verdict { grid-column: 1 / -1; font-size: 0.875rem }

.bar {
  grid-column: 1 / -1;
  position: relative;
  display: flex;
  height: 0.6rem;
  margin-block: 0.35rem;
  overflow: hidden;
  border-radius: 1rem;
  background: var(--secondary);
}

.bar.has-holes { background: color-mix(in srgb, var(--hole) 45%, var(--card)) }
.fill { background: var(--primary); box-shadow: inset -1.5px 0 var(--card); transition: width 0.3s }
.fill.idle { background: repeating-linear-gradient(135deg, var(--input) 0 2px, var(--secondary) 2px 4px) }
.overrun { position: absolute; inset: 0 0 0 auto; background: var(--destructive-fill) }
