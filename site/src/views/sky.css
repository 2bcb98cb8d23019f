.sky {
  --star: #b9c8ff;
  --muted-foreground: #a9aedb;
  display: flex;
  flex-direction: column;
  gap: 0.8rem;
  min-width: 0;
  padding: 0.9rem 1.1rem 1.1rem;
  border-radius: var(--panel-radius);
  color: #eef0ff;
  background: radial-gradient(32rem 24rem at 100% 0, #322a78, transparent), #11132e;
}

h2 { margin: 0; font-size: 1.05rem }

@media screen and (min-width: 70rem) {
  .sky { position: sticky; top: 0.75rem; max-height: calc(100dvh - 1.5rem); overflow-y: auto }
}
