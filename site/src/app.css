.app {
  display: grid;
  grid-template: "header header" auto "main aside" minmax(0, 1fr) / minmax(0, 1fr) 23rem;
  height: 100dvh;
}

main { grid-area: main; min-height: 0; }

/* With less room, the search goes under the editor, and the page scrolls. */
@media (width < 66rem) {
  .app {
    grid-template: "header" auto "main" max(52rem, 85dvh) "aside" auto / minmax(0, 1fr);
    height: auto;
  }
}
