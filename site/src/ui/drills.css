.drills {
  display: grid;
  grid-template-columns: repeat(auto-fill, minmax(min(100%, 21rem), 1fr));
  gap: 1rem;
}

article { display: flex; flex-direction: column; gap: 0.6rem; overflow-wrap: anywhere; }
article > * { margin: 0; }
.facts { color: var(--muted-foreground); }
.stations { --gap: 0.35rem; margin-bottom: 0.6rem; }
footer { display: flex; gap: 0.25rem; margin-top: auto; }
footer > :last-child { margin-inline-start: auto; }
