.sheet { display: flex; flex-direction: column; height: 100dvh; background: var(--muted); }

header {
  position: relative;
  display: grid;
  grid-template-columns: 1fr auto 1fr;
  align-items: center;
  gap: 1rem;
  padding: 0.5rem 0.75rem 0.85rem;
  background: var(--night);
  color: white;
}

.heading { display: flex; align-items: center; gap: 0.5rem; min-width: 0; }

h1 {
  margin: 0;
  overflow: hidden;
  font-size: 1.05rem;
  text-overflow: ellipsis;
  white-space: nowrap;
}

.controls { display: flex; justify-content: end; gap: 0.5rem; }
.controls > :global(*) { min-height: 2.75rem; }

.lanes {
  display: grid;
  flex: 1;
  grid-auto-columns: minmax(5.4rem, 1fr);
  grid-auto-flow: column;
  gap: 0.75rem;
  padding: 0 0.75rem 0.75rem;
  overflow: auto;
}

@media (width < 44rem) {
  header { grid-template-columns: auto 1fr auto; gap: 0.4rem; padding-inline: 0.4rem; }
  h1 { position: absolute; clip-path: inset(50%); }
  .controls { gap: 0.3rem; }
  .lanes { gap: 0.25rem; padding: 0 0.4rem 0.4rem; }
}
