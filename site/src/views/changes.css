.changes { list-style: none; margin: 0; padding: 0; }

button {
  align-items: baseline;
  border-left: 4px solid var(--tint, var(--border));
  border-radius: 0 var(--radius) var(--radius) 0;
  display: grid;
  gap: 0.6rem;
  grid-template-columns: auto minmax(0, 1fr);
  line-height: 1.35;
  margin-bottom: 3px;
  overflow-wrap: anywhere;
  padding: 0.45rem 0.6rem;
  text-align: start;
  white-space: normal;
  width: 100%;
}

button:hover, button[aria-current="true"] { background: color-mix(in oklab, var(--tint, var(--border)) 20%, transparent); }
b { font: 700 1.05rem var(--font-heading); }
.to-come button { color: var(--muted-foreground); }
