path {
  fill-rule: evenodd;
  stroke-linejoin: round;
}

pattern line {
  stroke: var(--ink);
  stroke-width: 1.1;
  opacity: 0.3;
}

.water-line { fill: none; stroke: var(--water-line); }
.water { fill: none; stroke: var(--water); }

.wash {
  fill: color-mix(in oklab, var(--tint, var(--paper)) 34%, var(--paper));
  transition: fill var(--redraw);
}

.bands path {
  fill: none;
  stroke: color-mix(in oklab, var(--tint, var(--paper)) 68%, var(--paper));
  stroke-linecap: round;
  stroke-width: 0;
  transition: stroke-width var(--redraw), stroke var(--redraw);
}

.bands .inked { stroke-width: 17; }

.hatching { opacity: 0; transition: opacity var(--redraw); }
.unrecorded .hatching { opacity: 1; }

.townland-border {
  fill: none;
  stroke: var(--ink);
  stroke-dasharray: 0.1 4.5;
  stroke-linecap: round;
  stroke-width: 1.5;
  opacity: 0.65;
}

.townland-border.shore { stroke-dasharray: none; opacity: 0.85; }

/* The line's length counts as 1, so sliding one long dash along it draws it like a pen. */
.boundary {
  fill: none;
  stroke: var(--ink);
  stroke-dasharray: 1 2;
  stroke-dashoffset: 1.01;
  stroke-width: 3;
  transition: stroke-dashoffset var(--redraw);
}

.boundary.inked { stroke-dashoffset: 0; }

.ground { cursor: pointer; }
.ground:hover .wash { fill-opacity: 0.75; }

.selected {
  fill: light-dark(#ffffff38, #ffffff0d);
  pointer-events: none;
  stroke: light-dark(#fffdf5, #00000080);
  stroke-width: 8;
}

.townland-border, .boundary { pointer-events: none; }
.cottage { fill: var(--madder); paint-order: stroke; pointer-events: none; stroke: var(--paper); stroke-width: 3; }

text {
  dominant-baseline: middle;
  fill: var(--ink);
  font-family: var(--font-heading);
  pointer-events: none;
  text-anchor: middle;
}

.townland-name { font-size: 18px; font-style: italic; }
.townland-name.chosen { fill: var(--madder); font-weight: 700; }

.district-name {
  fill: color-mix(in oklab, var(--tint) 35%, var(--ink));
  font-size: 19px;
  font-weight: 700;
  letter-spacing: 0.14em;
  paint-order: stroke;
  stroke: color-mix(in oklab, var(--tint) 30%, var(--paper));
  stroke-linejoin: round;
  stroke-width: 6;
  text-transform: uppercase;
  transition: translate var(--redraw), opacity var(--redraw);

  @starting-style { opacity: 0; }
}

@media (width < 44rem) {
  .townland-name, .district-name { font-size: 23px; letter-spacing: 0; }
}
