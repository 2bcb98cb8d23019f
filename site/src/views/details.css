.details { display: grid; gap: 0.6rem; align-content: start; min-height: 9rem; padding-top: 0.8rem; border-top: 1px solid rgb(255 255 255 / 0.12) }
header { display: flex; align-items: center; justify-content: space-between; gap: 0.5rem }
h3 { margin: 0; font-size: 0.98rem; overflow-wrap: anywhere }
header h3 { font-weight: 400 }
p { margin: 0; color: var(--muted-foreground) }
.row button:not(.primary) { background: rgb(255 255 255 / 0.12) }
.row button:not(.primary):hover { background: rgb(255 255 255 / 0.2) }

.own { margin: 0; padding: 0; list-style: none; font-size: 0.88rem; color: var(--muted-foreground) }
.own li { margin: 0 0 0.15rem }
.own :global(b) { color: white }

dl { display: grid; grid-template-columns: fit-content(40%) 1fr; align-items: baseline; gap: 0.3rem 0.8rem; margin: 0; font-size: 0.85rem }
dt { margin: 0; font-weight: 600; color: white; overflow-wrap: anywhere }
dt small { font-weight: 400; color: var(--muted-foreground) }
dd { display: flex; flex-wrap: wrap; gap: 0.25rem; min-width: 0; margin: 0 }
.partner { max-width: 100%; white-space: normal; padding: 0.05rem 0.5rem; border-radius: 1rem; color: #ffd492; background: rgb(255 180 58 / 0.14); overflow-wrap: anywhere }
.partner:hover { background: rgb(255 180 58 / 0.3) }
