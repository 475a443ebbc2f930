.timeline {
  --heading-width: 13rem;
  --lane-margin: 1.4rem;
  --track-height: 1.5rem;
  display: grid;
  grid-template: auto minmax(0, 1fr) / minmax(0, 1fr);
  height: 100%;
}

.top {
  align-items: center;
  border-bottom: 1px solid var(--border);
  display: flex;
  flex-wrap: wrap;
  gap: 0 1rem;
  padding: 0 0.9rem;
}

.top :global([role="tablist"]) { border: 0; box-shadow: none; flex: 1 1 auto; margin: 0; }

.scroller { margin: 0; overflow: auto; padding: 0; scroll-padding-top: 4rem; }

/* A year is never too thin to drag to. */
.tracks {
  min-height: 100%;
  min-width: calc(var(--heading-width) + var(--lane-margin) + var(--years) * 2px);
  padding-bottom: 0.5rem;
  position: relative;
}

.pinned {
  background: var(--paper);
  border-bottom: 1px solid var(--border);
  margin-bottom: 2px;
  position: sticky;
  top: 0;
  z-index: 3;
}

.guides {
  inset: 0 var(--lane-margin) 0 var(--heading-width);
  pointer-events: none;
  position: absolute;
}

.possible {
  background: color-mix(in srgb, var(--ink) 7%, transparent);
  border-inline: 1px dotted color-mix(in srgb, var(--ink) 45%, transparent);
}

.playhead { background: linear-gradient(var(--madder) 0 0) center / 2px 100% no-repeat; }

.person { font-style: italic; }
.search { background: color-mix(in srgb, var(--ink) 70%, var(--paper)); margin-block: 0.4rem; }

.tracks :global(.nothing-yet) { color: var(--muted-foreground); margin: 1rem 1rem 0 calc(var(--heading-width) + 1rem); }

@media (width < 44rem) {
  .timeline { --heading-width: 7.2rem; --lane-margin: 1rem; --track-height: 1.9rem; }
  .top { flex-wrap: nowrap; gap: 0.3rem; }
  .top :global([role="tablist"]) { font-size: 0.85rem; min-width: 0; }
}
