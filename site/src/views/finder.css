.finder { display: grid; gap: 0.9rem; grid-template-columns: minmax(0, 1fr); }
.finder p { margin: 0; }

.person { display: flex; gap: 0.4rem; }
.person select { flex: 1; font: 700 1.1rem var(--font-heading); min-width: 0; }

.question { align-items: baseline; display: flex; gap: 0.5rem; margin-top: -0.35rem; }
.question p { flex: 1; min-width: 0; overflow-wrap: anywhere; }
.another { font-size: 0.85rem; justify-self: start; margin-top: -0.75rem; }
