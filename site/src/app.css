.app {
  display: grid;
  grid-template: "header header" auto "main aside" minmax(0, 1fr) / minmax(0, 1fr) 23rem;
  height: 100dvh;
}

header {
  align-items: center;
  border-bottom: 3px double color-mix(in srgb, var(--ink) 45%, transparent);
  display: flex;
  gap: 0.4rem;
  grid-area: header;
  padding: 0.35rem 0.9rem;
}

h1 { font-size: 1.3rem; margin: 0; }

main { grid-area: main; min-height: 0; }

aside {
  background: var(--card);
  border-left: 1px solid var(--border);
  grid-area: aside;
  overflow-y: auto;
  padding: 0.5rem 1rem 1rem;
}
