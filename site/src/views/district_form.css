.tints { display: flex; flex-wrap: wrap; gap: 0.55rem; }

.tints button {
  background: color-mix(in oklab, var(--tint) 70%, var(--paper));
  border-radius: 50%;
  height: 2rem;
  width: 2rem;
}

.tints [aria-pressed="true"] { box-shadow: 0 0 0 2px var(--card), 0 0 0 4px var(--ink); }
