article { display: grid; grid-template-columns: minmax(0, 1fr); gap: 1.5rem; }
article > * { margin: 0; }

header { display: flex; flex-wrap: wrap; align-items: center; gap: 0.9rem; }
header hgroup { flex: 1 1 12rem; margin: 0; }
header .verdict { font-size: 1.15rem; }
h2 { margin: 0; font-size: 1.5rem; overflow-wrap: anywhere; }

h2 small {
  margin-inline-start: 0.6rem;
  color: var(--muted-foreground);
  font-size: 0.9rem;
  font-weight: 500;
}

.summary { margin: 0; }

.points {
  display: grid;
  grid-template-columns: repeat(auto-fit, minmax(min(100%, 24rem), 1fr));
  gap: 1rem;
}

.kind {
  padding: 1rem 1.25rem;
  border-radius: var(--radius);
  background: var(--muted);
  break-inside: avoid;
  overflow-wrap: anywhere;
}

.kind h3 { display: flex; align-items: center; gap: 0.5rem; margin: 0 0 0.6rem; font-size: 1rem; }
.kind ul { display: grid; gap: 0.6rem; margin: 0; padding: 0; list-style: none; }
.kind li, .kind p { margin: 0; }
.own:not(.clear) { background: var(--destructive-soft); h3 { color: var(--destructive); } }
.received:not(.clear) { background: var(--warning-soft); h3 { color: var(--warning); } }
.doubts { background: var(--unsure-soft); h3 { color: var(--unsure); } }

.verdict {
  display: inline-flex;
  align-items: center;
  gap: 0.35em;
  padding: 0.2em 0.75em 0.2em 0.55em;
  border-radius: 2em;
  font-weight: 650;
  white-space: nowrap;
}

[data-verdict=pass] { background: var(--success-soft); color: var(--success); }
[data-verdict=not_passed] { background: var(--destructive-soft); color: var(--destructive); }
[data-verdict=incomplete] { background: var(--unsure-soft); color: var(--unsure); }
[data-verdict=stand_in] { background: var(--muted); color: var(--muted-foreground); }
