.track {
  display: grid;
  grid-template-columns: var(--heading-width) minmax(0, 1fr);
  height: var(--track-height);
  padding-right: var(--lane-margin);
}

.heading {
  align-items: center;
  display: flex;
  font-size: 0.82rem;
  gap: 0.3rem;
  min-width: 0;
  padding: 0 1.1rem 0 0.9rem;
  white-space: nowrap;
}

.heading > :global(:is(button, span)) { min-width: 0; overflow: hidden; text-overflow: ellipsis; }

.lane { margin-block: 1px; position: relative; }

/* In a short block the years wrap out of sight, where they would otherwise be cut in half. */
.block {
  background: color-mix(in oklab, var(--tint) 42%, var(--paper));
  border-radius: 3px;
  box-shadow: inset 0 0 0 1px color-mix(in oklab, var(--tint) 75%, var(--paper));
  color: var(--ink);
  display: flex;
  flex-wrap: wrap;
  font-size: 0.75rem;
  gap: 0 0.45rem;
  height: 100%;
  justify-content: start;
  line-height: calc(var(--track-height) - 2px);
  min-height: 0;
  min-width: 0;
  outline-offset: -2px;
  overflow: hidden;
  padding: 0;
  white-space: nowrap;
  width: 100%;
}

.block b { font-weight: 600; margin-left: 0.6rem; min-width: 0; overflow: hidden; text-overflow: ellipsis; }
.block span { opacity: 0.75; }
.block:hover { background: color-mix(in oklab, var(--tint) 58%, var(--paper)); }

.block.vacant {
  background: none;
  border: 1px dashed var(--border);
  box-shadow: none;
  color: var(--muted-foreground);
  justify-content: center;
}

.block.vacant:hover { background: var(--muted); }

@media (width < 44rem) {
  .heading { gap: 0; padding: 0 0.8rem 0 0.5rem; }
}
