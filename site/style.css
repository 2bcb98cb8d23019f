@import "stet/look";

@palette { color: #4b49c8; gray: cool }

:root {
  --font-size: 15px;
  --panel-radius: 0.8rem;
  /* Untried pairs are this color wherever they appear. */
  --hole: #ffb43a;
}

body { background: var(--sidebar) }

.app { max-width: 104rem; margin-inline: auto; padding: 0 clamp(0.75rem, 2vw, 1.5rem) 2rem }

.top { display: flex; align-items: center; gap: 0.6rem; padding-block: 0.85rem }
.top > svg { flex: none; width: 1.6rem; height: 1.6rem; color: var(--primary-text) }
.top hgroup { display: flex; align-items: baseline; gap: 0.9rem; margin-inline-end: auto }
.top h1 { margin: 0; font-size: 1.25rem; white-space: nowrap }
.top p { margin: 0; color: var(--muted-foreground) }
