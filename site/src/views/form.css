h2 { font-size: 1.3rem; margin: 0; overflow-wrap: anywhere; }
.remove { margin-right: auto; }
.years { display: grid; gap: 0.75rem; grid-template-columns: repeat(2, minmax(0, 1fr)); }

/* A form can be taller than the window, and the reason that it was refused has to be in sight. */
.problem { background: color-mix(in srgb, var(--madder) 10%, var(--card)); bottom: 0; position: sticky; }

/* One that names many townlands would otherwise cover the form. */
.problem { max-height: 35dvh; overflow-y: auto; }
