.sky {
  --night: #11132e;
  --star: #b9c8ff;
  --muted-foreground: #a9aedb;
  display: flex;
  flex-direction: column;
  gap: 0.8rem;
  min-width: 0;
  padding: 0.9rem 1.1rem 1.1rem;
  border-radius: var(--panel-radius);
  color: #eef0ff;
  background: radial-gradient(20rem 19rem at 100% 0, #322a78, transparent), var(--night);
}

header { display: flex; align-items: center; justify-content: space-between }
header button { display: none }
h2 { margin: 0; font-size: 1.05rem }

@media screen and (min-width: 77rem) {
  .sky { position: sticky; top: 0.75rem; max-height: calc(100dvh - 1.5rem); overflow-y: auto; --map-height: max(28rem, 100dvh - 24rem) }
  header button { display: inline-flex }

  .sky.enlarged {
    position: static;
    grid-area: 1 / 1 / 2 / -1;
    display: grid;
    grid-template-columns: minmax(0, 1fr) 24rem;
    grid-template-rows: auto 1fr auto;
    column-gap: 2rem;
    --map-height: calc(100dvh - 10rem);
  }

  .enlarged header { grid-column: 1 / -1 }
  .enlarged > :global(.details) { grid-area: 2 / 2 / 4; max-height: var(--map-height); overflow-y: auto; padding: 0; border: 0 }
}
