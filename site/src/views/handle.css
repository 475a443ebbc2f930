.handle {
  inset-block: 0;
  position: absolute;
  translate: -50%;
  width: 13px;
  z-index: 1;
}

.handle > :global(div) {
  cursor: ew-resize;
  display: grid;
  height: 100%;
  outline-offset: -1px;
  place-items: center;
  /* The divider's own style would stop a finger from scrolling the tracks. */
  touch-action: pan-y !important;
}

.handle > :global(div)::before {
  background: var(--paper);
  border: 1px solid color-mix(in srgb, var(--ink) 60%, transparent);
  border-radius: 3px;
  content: "";
  height: 70%;
  width: 5px;
}

.handle:is(:hover, :focus-within, .held) { z-index: 4; }
.handle:is(:hover, .held) > :global(div)::before { background: var(--ink); }

.handle:is(:hover, :has(:focus-visible), .held)::after {
  background: var(--ink);
  border-radius: 3px;
  bottom: 100%;
  color: var(--paper);
  content: attr(data-year);
  font-size: 0.75rem;
  left: 50%;
  padding: 0 0.3rem;
  pointer-events: none;
  position: absolute;
  translate: -50%;
}
