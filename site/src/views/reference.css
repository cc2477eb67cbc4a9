.reference { --column-width: 18rem; margin: 0; font-size: 0.8125rem; }
.columns { align-items: start; }
pre, p { margin: 0; }
pre { font-size: 0.75rem; white-space: pre-wrap; }
.properties :global(td) { height: auto; padding-block: 0.25rem; }
