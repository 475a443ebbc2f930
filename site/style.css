@import "stet/look";

/* The page is dressed as a hand-coloured survey sheet: brown ink and thin washes on warm paper. */
@palette { color: #9c3a24; gray: warm }

:root {
  --font-heading: "Iowan Old Style", "Palatino Linotype", Palatino, Georgia, "Liberation Serif", serif;
  --font-size: 14px;
  --radius: 5px;
  --spacing: 3.5px;

  --paper: light-dark(#fbf6e9, #211e1a);
  --ink: light-dark(#3a2c20, #efe5d2);
  --water: light-dark(#e3ebe6, #141c20);
  --water-line: light-dark(#9db8b6, #3a5560);
  --madder: light-dark(#a8321c, #f2917a);
  --hatched: repeating-linear-gradient(130deg, color-mix(in srgb, var(--ink) 35%, transparent) 0 1px, transparent 1px 4px);
  --redraw: 0.55s ease;
}

@media (prefers-reduced-motion: reduce) {
  :root { --redraw: 0s; }
}

[data-tint="0"] { --tint: #dd7a72; }
[data-tint="1"] { --tint: #7fa85c; }
[data-tint="2"] { --tint: #e0ac34; }
[data-tint="3"] { --tint: #9a82c4; }
[data-tint="4"] { --tint: #4f9fc4; }
[data-tint="5"] { --tint: #e08a45; }
[data-tint="6"] { --tint: #3fae96; }
[data-tint="7"] { --tint: #cf74ac; }

body { background: var(--paper); }
h1, h2, h3 { font-family: var(--font-heading); }

.swatch {
  background: color-mix(in oklab, var(--tint) 65%, var(--paper));
  border: 1px solid color-mix(in oklab, var(--tint, var(--paper)) 60%, var(--ink));
  border-radius: 2px;
  display: inline-block;
  flex: none;
  height: 0.8rem;
  width: 0.8rem;
}

.swatch.hatched { background: var(--hatched); }
