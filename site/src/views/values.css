.value { font: 0.75rem var(--font-mono); white-space: nowrap; }

.swatch {
  display: inline-block;
  width: 0.75rem;
  height: 0.75rem;
  margin-inline-end: 0.25rem;
  border: 1px solid var(--input);
  border-radius: 3px;
  vertical-align: -1px;
}

.overrides { margin: 0; padding: 0; font-size: 0.8125rem; list-style: none; }

li {
  display: flex;
  flex-wrap: wrap;
  justify-content: space-between;
  column-gap: 0.5rem;
  margin: 0 0 0.25rem;
}

.change { margin-inline-start: auto; color: var(--muted-foreground); white-space: nowrap; }
del, ins { padding: 0; background: none; color: inherit; text-decoration: none; }
ins { color: var(--foreground); }
p { margin: 0; font-size: 0.8125rem; }
