.prerequisites { display: grid; gap: 0.35rem; }
.prerequisites > * { margin: 0; }
