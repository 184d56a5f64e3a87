/* The hint keeps its height whatever it says, so that the tiles never move. */
.hint {
  display: flex;
  flex: none;
  align-items: center;
  justify-content: center;
  gap: 0.5rem;
  height: 2.9rem;
  padding-inline: 0.5rem;
}

p { margin: 0; color: var(--muted-foreground); line-height: 1.2; }
b { color: var(--warning); }
button { flex: none; }

@media (width < 44rem) {
  .hint { font-size: 0.8rem; }
}
