.calls {
  display: flex;
  gap: 0.6rem;
  padding: 0.6rem 0.75rem;
  overflow-x: auto;
  border-top: 1px solid var(--border);
  background: var(--card);
  flex: none;
}

.calls:empty { display: none; }

.call {
  display: flex;
  flex: 1 0 6.5rem;
  align-items: center;
  gap: 0.7rem;
  min-height: 3.2rem;
  padding: 0.4rem 0.8rem;
  border: 2px solid var(--warning-mark);
  border-radius: var(--radius);
  background: var(--warning-soft);
  text-align: start;
  touch-action: manipulation;
}

.call:disabled { opacity: 0.7; }
.call span { display: grid; line-height: 1.25; }
.call q { font-size: 0.85rem; }
.call.called { border-color: #ffc233; background: #ffc233; color: #2b1d00; }

@media (width < 44rem) {
  .calls { gap: 0.3rem; padding: 0.4rem; }
  .call { gap: 0.3rem; padding: 0.3rem 0.4rem; font-size: 0.78rem; }
  .call q { display: none; }
}
