.year {
  font-size: 2.9rem;
  font-variant-numeric: lining-nums tabular-nums;
  font-weight: 400;
  line-height: 1;
  margin: 0;
}

.segmented { display: flex; flex: none; }
.segmented button { flex: 1; }

.legend { list-style: none; margin: 0; padding: 0; }

.legend li {
  align-items: center;
  display: flex;
  gap: 0.5rem;
  min-height: 1.5rem;
}

.name { flex: 1; overflow: hidden; text-overflow: ellipsis; white-space: nowrap; }
.legend small { color: var(--muted-foreground); white-space: nowrap; }
.absent .name { color: var(--muted-foreground); }
.absent .swatch { background: none; }

.key {
  align-items: center;
  color: var(--muted-foreground);
  display: flex;
  font-size: 0.75rem;
  gap: 0.5rem;
  margin: 0;
}
