.stage {
  display: grid;
  grid-template: minmax(0, 1fr) / 14.5rem minmax(0, 1fr);
  height: 100%;
}

.rail {
  border-right: 1px solid var(--border);
  display: flex;
  flex-direction: column;
  gap: 0.6rem;
  overflow-y: auto;
  padding: 0.75rem 0.9rem;
}

.frame {
  background: var(--water);
  position: relative;
}

.caption {
  background: color-mix(in srgb, var(--paper) 92%, transparent);
  border: 1px solid var(--border);
  border-radius: var(--radius);
  bottom: 0.5rem;
  font: italic 0.9rem/1.3 var(--font-heading);
  left: 0.6rem;
  margin: 0;
  max-width: calc(100% - 8.5rem);
  padding: 0.2rem 0.5rem;
  pointer-events: none;
  position: absolute;
}

.corner {
  background: var(--paper);
  border-radius: var(--radius);
  display: flex;
  gap: 2px;
  left: 0.6rem;
  position: absolute;
  top: 0.5rem;
}

@media (width < 44rem) {
  .stage { grid-template: minmax(0, 1fr) 13.6rem / minmax(0, 1fr); }

  .rail {
    border-right: 0;
    border-top: 1px solid var(--border);
    display: grid;
    grid-template-columns: 1fr 1fr;
    order: 1;
  }

  .corner { bottom: 0.5rem; flex-direction: column; top: auto; }
  .caption { bottom: auto; font-size: 0.8rem; max-width: calc(100% - 1.2rem); top: 0.4rem; }
}
