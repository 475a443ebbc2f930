.summary { font-size: 1.15rem; line-height: 1.25; margin: 0; }

ol, ul { list-style: none; margin: 0; padding: 0; }
ol:empty, ul:empty { display: none; }

.books, .gaps, .looks, .others { display: grid; gap: 0.7rem; }
.books li, .gaps li, .looks li, .others li { align-items: start; display: flex; gap: 0.6rem; }
li > div { flex: 1; min-width: 0; overflow-wrap: anywhere; }
li h3 { font-size: 1rem; line-height: 1.3; margin: 0; }
li p, .misses { color: var(--muted-foreground); font-size: 0.8rem; line-height: 1.35; margin: 0; }
.title { align-items: baseline; display: flex; flex-wrap: wrap; gap: 0 0.5rem; justify-content: space-between; }
.title .link { font-weight: 700; text-align: start; white-space: normal; }
.gaps h3 { color: var(--madder); }

.mark {
  background: color-mix(in oklab, var(--tint) 70%, var(--paper));
  border-radius: 3px;
  display: grid;
  flex: none;
  font-size: 0.75rem;
  font-weight: 700;
  height: 1.3rem;
  place-items: center;
  width: 1.3rem;
}

.looks .mark { background: none; border: 1px solid var(--tint); }
.others .mark { border-radius: 50%; scale: 0.5; }

.mark.gap, .coverage > :global(.gap) {
  background: repeating-linear-gradient(130deg, color-mix(in srgb, var(--madder) 28%, transparent) 0 1px, transparent 1px 5px);
  border: 1px dashed var(--madder);
  color: var(--madder);
}

.aside {
  border-top: 1px solid var(--border);
  color: var(--muted-foreground);
  font-size: 0.95rem;
  font-style: italic;
  font-weight: 400;
  margin: 0 0 -0.5rem;
  padding-top: 0.6rem;
}

.misses { display: grid; gap: 0.3rem; }
.misses s { color: var(--foreground); }

.chart { display: grid; gap: 2px; }
.chart :global(.bar) { border-radius: 3px; justify-content: safe center; margin-right: 1px; }
.scale { color: var(--muted-foreground); display: flex; font-size: 0.75rem; justify-content: space-between; }
.places, .book { height: 1.2rem; position: relative; }
.places span { min-width: 0; overflow: hidden; text-overflow: ellipsis; }
.places :global(.bar) { background: color-mix(in oklab, var(--tint, var(--muted)) 30%, var(--paper)); }
.places :global(.bar:not([data-tint])) { color: var(--muted-foreground); font-style: italic; }

.coverage {
  background: linear-gradient(90deg, var(--border) 1px, transparent 1px) 0 0 / calc(100% / var(--years));
  border-right: 1px solid var(--border);
  display: grid;
  gap: 2px;
  margin-top: 3px;
  min-height: 1.2rem;
  position: relative;
}

.book :global(.bar) { background: color-mix(in oklab, var(--tint) 70%, var(--paper)); font-weight: 700; }
