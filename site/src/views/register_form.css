.events { display: flex; flex-wrap: wrap; gap: 0.3rem 1.2rem; }
.events small { flex-basis: 100%; }
