.board {
  display: grid;
  grid-template-columns: repeat(auto-fit, minmax(min(100%, 15rem), 1fr));
  gap: 0.75rem;
  align-items: start;
}

.station {
  display: grid;
  grid-template-columns: minmax(0, 1fr);
  gap: 0.5rem;
  padding: 0.6rem;
  border-radius: var(--radius);
  background: var(--muted);
}

h3 { margin: 0; padding-inline-start: 0.3rem; font-size: 1rem; overflow-wrap: anywhere; }

.step {
  display: grid;
  justify-content: stretch;
  flex: 1 1 0;
  gap: 0.1rem;
  min-width: 0;
  text-align: start;
  line-height: 1.3;
  overflow-wrap: anywhere;
}

.timing { color: var(--muted-foreground); }
.condition { color: var(--warning); }
