.help { width: min(46rem, 100vw - 2rem); max-width: none; }
h2 { font-size: 1.4rem; margin: 0; }
p { margin-block: 0.7rem; }
.halves { display: grid; gap: 1rem 2rem; grid-template-columns: repeat(auto-fit, minmax(16rem, 1fr)); }
ol { margin: 0; padding-left: 1.2rem; }
li + li { margin-top: 0.6rem; }
