aside {
  background: color-mix(in srgb, var(--card) 55%, var(--paper));
  border-left: 1px solid var(--border);
  grid-area: aside;
  overflow-y: auto;
  padding: 0.1rem 1rem 1rem;
}

.panel { margin: 0; padding: 0.8rem 0 0; }

@media (width < 66rem) {
  aside { border-left: 0; border-top: 1px solid var(--border); min-height: 30rem; }
}
