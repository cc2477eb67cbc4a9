.origins { font-size: 0.8125rem; }
.origins :global(td) { height: auto; padding-block: 0.375rem; }
.through { color: var(--primary-text); font: 0.75rem var(--font-mono); }
.beaten { font-size: 0.75rem; }
del { padding: 0; background: none; color: inherit; }
