.app {
  display: grid;
  grid-template: "header header" auto "main aside" minmax(0, 1fr) / minmax(0, 1fr) 23rem;
  height: 100dvh;
}

main { grid-area: main; min-height: 0; }
