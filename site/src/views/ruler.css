.ruler { --track-height: 2.3rem; }

.play { flex: 1; }

.ticks {
  background: linear-gradient(90deg, var(--border) 1px, transparent 1px) 0 100% / calc(100% / var(--years)) 4px repeat-x;
  inset: 0;
  position: absolute;
}

.ticks span {
  border-left: 1px solid var(--muted-foreground);
  bottom: 0;
  color: var(--muted-foreground);
  font-size: 0.72rem;
  height: 1.15rem;
  line-height: 1;
  padding-left: 3px;
  position: absolute;
}

.ticks i {
  background: var(--madder);
  height: 6px;
  position: absolute;
  rotate: 45deg;
  top: 0.35rem;
  translate: -50%;
  width: 6px;
}

.ticks b {
  background: var(--madder);
  border-radius: 4px;
  color: var(--paper);
  font-size: 0.78rem;
  padding: 0.1rem 0.35rem;
  position: absolute;
  bottom: 0.1rem;
  translate: -50%;
}

.ticks:has(+ :focus-visible) b { outline: 2px solid var(--ring); outline-offset: 2px; }

/* The slider is unseen. Its margins put the middle of its thumb at the middle of each year. */
input {
  --thumb: 24px;
  --margin: calc(50% / var(--years) - var(--thumb) / 2);
  appearance: none;
  cursor: ew-resize;
  height: 100%;
  left: var(--margin);
  margin: 0;
  max-width: none;
  min-height: 0;
  opacity: 0;
  position: absolute;
  width: calc(100% - 2 * var(--margin));
}

input::-webkit-slider-thumb { appearance: none; border: 0; height: 30px; width: var(--thumb); }
input::-moz-range-thumb { border: 0; height: 30px; width: var(--thumb); }

@media (width < 44rem) {
  .ticks span { font-size: 0.6rem; padding-left: 1px; }
  .ticks span:nth-of-type(even) { color: transparent; }
  .play { padding: 0; }
}
