.map-key { align-content: start; display: grid; gap: 0.6rem; grid-template-columns: minmax(0, 1fr); }

.year {
  font-size: 2.9rem;
  font-variant-numeric: lining-nums tabular-nums;
  font-weight: 400;
  line-height: 1;
  margin: 0;
}

.segmented { display: flex; flex: none; }
.segmented button { flex: 1; }

.legend { list-style: none; margin: 0; padding: 0; }

.legend li {
  align-items: center;
  display: flex;
  gap: 0.5rem;
  min-height: 1.4rem;
}

.name {
  display: block;
  flex: 1;
  font-size: 0.9rem;
  min-height: 0;
  overflow: hidden;
  padding: 0;
  text-align: start;
  text-overflow: ellipsis;
  white-space: nowrap;
}

.name:hover { text-decoration: underline; }
.legend small { color: var(--muted-foreground); white-space: nowrap; }
.absent .name { color: var(--muted-foreground); }
.absent .swatch { background: none; }

.key {
  align-items: center;
  color: var(--muted-foreground);
  display: flex;
  font-size: 0.75rem;
  gap: 0.5rem;
  margin: 0;
}

@media (width < 44rem) {
  .map-key { gap: 0.35rem; }
  .year { font-size: 1.7rem; }
  .legend small { display: none; }
  .legend { column-gap: 0.5rem; display: flex; flex-wrap: wrap; }
  .legend li { gap: 0.25rem; min-width: 0; }
  .name { font-size: 0.8rem; }
}
