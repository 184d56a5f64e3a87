.crew { display: grid; grid-template-columns: minmax(0, 1fr); gap: 1.25rem; }

.crew-result {
  display: flex;
  flex-wrap: wrap;
  align-items: center;
  gap: 0.4rem 0.75rem;
  max-width: none;
  margin: 0;
}

.trainees {
  display: grid;
  grid-template-columns: repeat(auto-fit, minmax(10rem, 1fr));
  gap: 0.75rem;
}

.trainee {
  display: grid;
  align-content: start;
  justify-content: stretch;
  justify-items: start;
  gap: 0.7rem;
  padding: 1rem;
  border: 1px solid var(--border);
  border-radius: var(--radius);
  background: var(--card);
  text-align: start;
  overflow-wrap: anywhere;
}

.trainee:hover { border-color: var(--ring); }
.who { display: flex; align-items: center; gap: 0.6rem; }
.who > span:last-child, .counts { display: grid; line-height: 1.35; }
.who b { font-size: 1.1rem; }
.who small, .counts { color: var(--muted-foreground); font-size: 0.87rem; }
.danger { color: var(--destructive); }
.warning { color: var(--warning); }

.remarks { display: flex; flex-wrap: wrap; align-items: start; gap: 1rem; break-inside: avoid; }
.remarks label { flex: 1 1 12rem; max-width: none; margin: 0; }
@media screen { .name { display: flex; flex: 1 1 18rem; align-items: end; gap: 0.75rem; } }
.remarks .note { flex: 4 1 20rem; }
.remarks :is(input, textarea) { width: 100%; max-width: none; }

@media (width < 44rem) {
  .who > :global(:first-child) { display: none; }
}
