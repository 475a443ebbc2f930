.app {
  display: grid;
  grid-template: "header header" auto "main aside" minmax(0, 1fr) / minmax(0, 1fr) 23rem;
  height: 100dvh;
}

main { grid-area: main; min-height: 0; }

aside {
  background: color-mix(in srgb, var(--card) 55%, var(--paper));
  border-left: 1px solid var(--border);
  grid-area: aside;
  overflow-y: auto;
  padding: 0.5rem 1rem 1rem;
}
