.results {
  display: grid;
  grid-template-columns: repeat(auto-fill, minmax(min(100%, 16.5rem), 1fr));
  gap: 1.25rem 1rem;
  margin: 0;
  padding: 0;
  list-style: none;
}

.result {
  position: relative;
  display: flex;
  flex-direction: column;
  margin: 0;
  border: 1px solid var(--border);
  border-radius: 12px;
  background: var(--card);
}

/* Lookalikes show as more cards underneath. */
.folded {
  box-shadow:
    0 7px 0 -3px var(--card), 0 8px 0 -3px var(--edge),
    0 14px 0 -7px var(--card), 0 15px 0 -7px var(--edge);
}

.artboard {
  height: 6.25rem;
  padding-inline: 1rem;
  border-bottom: 1px solid var(--border);
  border-radius: 11px 11px 0 0;
}

.place {
  position: absolute;
  inset: 0.5rem auto auto 0.75rem;
  color: #78716c;
  font: 600 0.8125rem var(--font-mono);
}

.corner { position: absolute; z-index: 1; inset: 0.375rem 0.375rem auto auto; }

.about { display: flex; flex: 1; flex-direction: column; gap: 0.25rem; padding: 0.75rem 0.875rem; }
.about > * { margin: 0; }
h3 { font: inherit; }

/* The title's button covers the whole card. */
h3 button { position: static; text-align: start; }
h3 button::after { content: ""; position: absolute; inset: 0; }
.result:hover { border-color: var(--input); }
.uses { z-index: 1; }

.difference { color: var(--muted-foreground); font-size: 0.8125rem; }
.difference strong:not(.success) { color: var(--foreground); }

.about > .facts {
  display: flex;
  flex-wrap: wrap;
  align-items: center;
  gap: 0.25rem 0.5rem;
  margin-top: auto;
  padding-top: 0.375rem;
  color: var(--muted-foreground);
  font-size: 0.8125rem;
}

.twins { margin-inline-start: auto; }
.more { align-self: center; }
