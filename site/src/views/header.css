header {
  align-items: center;
  border-bottom: 3px double color-mix(in srgb, var(--ink) 45%, transparent);
  display: flex;
  flex-wrap: wrap;
  gap: 0.25rem;
  grid-area: header;
  padding: 0.35rem 0.9rem;
}

h1 { font-size: 1.3rem; line-height: 1.1; margin: 0 1.5rem 0 0; }

.tools { margin-right: auto; }

.alert { flex-basis: 100%; margin: 0; }
.unreadable { align-items: center; display: flex; flex-wrap: wrap; gap: 0.4rem; }
.unreadable p { margin: 0 auto 0 0; }

@media (width < 44rem) {
  header { gap: 0.25rem 0; justify-content: space-between; }
  h1 { flex: 1; font-size: 1.2rem; margin: 0; min-width: 75%; }
  .tools { flex-basis: 100%; order: 1; }
  .tools > :global(*) { display: flex; }
  .tools :global(button) { flex: 1; }
}
