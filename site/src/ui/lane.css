section { display: flex; flex-direction: column; min-width: 0; }

h2 {
  display: flex;
  align-items: center;
  gap: 0.5rem;
  margin: 0 0 0.5rem;
  font-size: 1.1rem;
  white-space: nowrap;
}

h2 > span:not(:first-child), h2 small { overflow: hidden; text-overflow: ellipsis; }
h2 small { color: var(--muted-foreground); font-size: 0.8rem; font-weight: 500; }
h2 .stand-in { flex: none; color: var(--foreground); font-weight: 650; }

ul {
  display: flex;
  flex: 1;
  flex-direction: column;
  gap: 0.4rem;
  margin: 0;
  padding: 0;
  list-style: none;
}

.tile {
  --ink: var(--muted-foreground);
  position: relative;
  display: flex;
  flex: 1 0 auto;
  max-height: 6.5rem;
  margin: 0;
  overflow: hidden;
  border: 2px solid var(--border);
  border-radius: var(--radius);
  background: var(--card);
  transition: background-color 0.15s, border-color 0.15s;
}

.tile button {
  border-radius: 0;
  outline-offset: -3px;
  opacity: 1;
  touch-action: manipulation;
  user-select: none;
}

.face {
  display: grid;
  flex: 1;
  align-content: center;
  justify-content: stretch;
  gap: 0.1rem;
  min-width: 0;
  padding: 0.4rem 0 0.4rem 0.7rem;
  text-align: start;
}

.face b { font-size: 1.05rem; font-weight: 620; line-height: 1.15; overflow-wrap: anywhere; }

.face small {
  display: flex;
  align-items: center;
  gap: 0.25rem;
  min-width: 0;
  color: var(--ink);
  font-size: 0.85rem;
  font-variant-numeric: tabular-nums;
}

.face small span { overflow: hidden; text-overflow: ellipsis; white-space: nowrap; }

.side {
  display: grid;
  flex: none;
  place-content: center;
  width: 2.6rem;
  border-inline-start: 1px solid color-mix(in srgb, var(--ink) 18%, transparent);
  color: var(--muted-foreground);
}

.side:disabled { opacity: 0.35; }

.fuse {
  position: absolute;
  inset: auto auto 0 0;
  height: 4px;
  background: var(--ring);
  pointer-events: none;
  transition: width 0.1s linear;
}

.critical {
  margin-inline-start: 0.35em;
  color: var(--destructive);
  font-size: 0.75em;
  vertical-align: 0.12em;
}

[data-look=idle], [data-look=ruled_out] {
  border: 2px dashed var(--accent);
  background: none;
  color: var(--muted-foreground);
}

[data-look=ruled_out] { --ink: var(--destructive); }
[data-look=ruled_out] b { text-decoration: line-through; }

[data-look=ready] {
  --ink: var(--primary-text);
  border-color: var(--ring);
  background: var(--selected);
}

[data-look=overdue] { --ink: var(--destructive); border-color: var(--destructive); }

[data-look=done] {
  --ink: var(--success);
  border-color: transparent;
  background: var(--success-soft);
}

[data-look=faulty] {
  --ink: var(--destructive);
  border-color: transparent;
  background: var(--destructive-soft);
}

[data-look=unseen], [data-look=unsure] {
  --ink: var(--unsure);
  border-color: transparent;
  background: var(--unsure-soft);
}

[data-look=unmarked] { --ink: var(--warning); border-color: var(--warning-mark); }

[data-look=unruled] {
  --ink: var(--warning);
  border-color: transparent;
  background: var(--warning-soft);
}

/* A phone still shows every trainee at once, so a tile's side button goes under its words. */
@media (width < 44rem) {
  h2 {
    display: grid;
    grid-template-columns: auto minmax(0, 1fr);
    gap: 0 0.25rem;
    align-content: start;
    height: 2.1rem;
    margin: 0;
    font-size: 0.9rem;
  }

  h2 > span { grid-column: 1 / -1; }
  h2 > :global(:first-child) { display: none; }
  h2 small { margin: 0; font-size: 0.7rem; }
  ul { gap: 0.25rem; }
  .tile { flex: 1 0 5.4rem; flex-direction: column; max-height: none; }
  .face { padding: 0.25rem 0.3rem 0; }
  .face b { font-size: 0.8rem; }
  .face small { gap: 0.1rem; font-size: 0.68rem; }
  [data-look=unruled] small { letter-spacing: -0.04em; }

  .side {
    width: auto;
    min-height: 1.6rem;
    border-inline-start: 0;
    border-top: 1px solid color-mix(in srgb, var(--ink) 18%, transparent);
  }
}
