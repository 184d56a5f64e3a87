h1 { overflow-wrap: anywhere; }
.settings { display: flex; flex-wrap: wrap; gap: 1rem; }
.settings label { flex: 1 1 13rem; margin: 0; }
.settings :global(input) { width: 100%; }
