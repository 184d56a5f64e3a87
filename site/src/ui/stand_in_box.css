label { flex: none; margin: 0; padding-block: 0.4rem; white-space: nowrap; }
