.finder { display: grid; gap: 0.9rem; grid-template-columns: minmax(0, 1fr); }
