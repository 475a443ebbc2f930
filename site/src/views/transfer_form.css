.chips { display: grid; gap: 0.35rem; }
