.parts { display: grid; grid-template-columns: minmax(0, 1fr); gap: 0.5rem; outline: none; }
.parts > button { justify-self: start; }
.part { display: flex; gap: 0.4rem; }
.part input { flex: 1 1 0; width: 0; max-width: none; }
.part .script { flex-grow: 1.8; }
