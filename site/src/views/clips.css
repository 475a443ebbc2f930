.name { display: block; font-size: inherit; min-height: 0; padding: 0; text-align: start; width: 100%; }
.name[aria-pressed="true"] { background: none; color: var(--madder); font-weight: 700; }
