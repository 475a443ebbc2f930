h2 { font-size: 1.3rem; margin: 0; overflow-wrap: anywhere; }
.remove { margin-right: auto; }
.years { display: grid; gap: 0.75rem; grid-template-columns: repeat(2, minmax(0, 1fr)); }
