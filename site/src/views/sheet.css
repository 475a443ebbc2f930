svg { overflow: visible; user-select: none; }
svg:has(.paper) { touch-action: none; }

.paper {
  cursor: crosshair;
  fill: transparent;
  stroke: var(--water-line);
  stroke-dasharray: 6 5;
  stroke-width: 2;
}

.stroke {
  fill: color-mix(in srgb, var(--madder) 14%, transparent);
  pointer-events: none;
  stroke: var(--madder);
  stroke-linecap: round;
  stroke-linejoin: round;
  stroke-width: 2.5;
}

.nib { fill: var(--madder); pointer-events: none; stroke: var(--paper); stroke-width: 2; }

.tracing { height: 100%; object-fit: contain; opacity: 0.55; width: 100%; }

.invitation { fill: var(--ink); font: italic 34px var(--font-heading); opacity: 0.6; text-anchor: middle; }
