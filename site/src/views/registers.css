/* What a register records goes under its title, since its block may be too short to say. */
.register { align-items: center; height: auto; padding-block: 0.1rem; }
.register :global(.heading) { align-items: stretch; flex-direction: column; gap: 0; line-height: 1.15; }
.register :global(.lane) { height: calc(var(--track-height) - 2px); }
.recorded { color: var(--muted-foreground); font-size: 0.72rem; white-space: normal; }
.assumed { color: var(--madder); font-style: italic; }
