.close-call {
  display: grid;
  gap: 0.5rem;
  margin-block: 1rem;
  padding: 0.75rem 1rem 1rem;
  border-radius: var(--radius);
  background: var(--warning-soft);
  overflow-wrap: anywhere;
}

h3 { margin: 0; color: var(--warning); font-size: 1rem; }
.close-call p { margin: 0; }
.rulings { display: grid; grid-template-columns: repeat(3, 1fr); gap: 0.5rem; }
.rulings button { min-height: 3.25rem; padding-inline: 0.4rem; white-space: normal; }

[aria-pressed=true] {
  border-color: var(--primary);
  background: var(--primary);
  color: var(--primary-foreground);
}
