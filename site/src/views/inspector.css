.inspector {
  border-top: 1px solid var(--border);
  display: grid;
  gap: 0.4rem;
  margin-top: auto;
  overflow-wrap: anywhere;
  padding-top: 0.6rem;
}

.title { align-items: baseline; display: flex; font-size: 0.85rem; gap: 0.5rem; justify-content: space-between; }
.title .link { flex: none; }
h3 { font-size: 1.1rem; margin: 0; }
p, dl { display: block; font-size: 0.8rem; line-height: 1.35; margin: 0; }

dt { align-items: baseline; color: inherit; display: flex; font-size: inherit; gap: 0.5rem; margin-top: 0.2rem; }
dt .swatch { translate: 0 2px; }
dd { color: var(--muted-foreground); font-style: italic; margin: 0 0 0 1.3rem; }
dd.lost { color: var(--madder); }

@media (width < 44rem) {
  .inspector { align-content: start; border: 0; margin: 0; padding: 0; }
  h3 { font-size: 1rem; }
}
