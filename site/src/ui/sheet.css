.sheet { display: flex; flex-direction: column; height: 100dvh; background: var(--muted); }

header {
  position: relative;
  display: grid;
  grid-template-columns: 1fr auto 1fr;
  align-items: center;
  gap: 1rem;
  padding: 0.5rem 0.75rem 0.85rem;
  background: var(--night);
  color: white;
}

.heading { display: flex; align-items: center; gap: 0.5rem; min-width: 0; }
h1 { margin: 0; overflow: hidden; font-size: 1.05rem; text-overflow: ellipsis; white-space: nowrap; }

.stopwatch p { margin: 0; color: #b4c9e6; white-space: nowrap; font-variant-numeric: tabular-nums; }
.stopwatch b { color: white; font-size: 2.4rem; line-height: 1; }
.gauge { position: absolute; inset: auto auto 0 0; height: 0.35rem; background: #4ade9b; }
.over b { color: #ff9d94; }
.over .gauge { background: #ff6b5e; }

.controls { display: flex; justify-content: end; gap: 0.5rem; }
.controls > * { min-height: 2.75rem; }
.go, .halt { min-width: 7.5rem; border: 0; font-size: 1rem; font-weight: 650; }
.go { background: #4ade9b; color: #04261a; }
.halt { background: #c9342a; color: white; }

/* The hint keeps its height whatever it says, so that the tiles never move. */
.hint { display: flex; flex: none; align-items: center; justify-content: center; gap: 0.75rem; height: 2.9rem; margin: 0; padding-inline: 0.75rem; color: var(--muted-foreground); line-height: 1.2; }

.lanes { display: grid; flex: 1; grid-auto-columns: minmax(5.4rem, 1fr); grid-auto-flow: column; gap: 0.75rem; padding: 0 0.75rem 0.75rem; overflow: auto; }

@media (width < 44rem) {
  header { grid-template-columns: auto 1fr auto; gap: 0.4rem; padding-inline: 0.4rem; }
  h1 { position: absolute; clip-path: inset(50%); }
  .stopwatch p { font-size: 0.75rem; }
  .stopwatch b { font-size: 1.6rem; }
  .controls { gap: 0.3rem; }
  .go, .halt { min-width: 0; }
  .hint { font-size: 0.8rem; }
  .lanes { gap: 0.25rem; padding: 0 0.4rem 0.4rem; }
}
