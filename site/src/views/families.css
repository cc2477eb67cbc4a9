.source p { flex: 1 1 12rem; }
.source button:not(.ghost) { border: 1px solid var(--edge); background: var(--card); }

.family { display: flex; flex-direction: column; gap: 0.75rem; margin-bottom: 0.75rem; }
header, .about { overflow-wrap: anywhere; }
header { display: flex; flex-wrap: wrap; align-items: baseline; column-gap: 0.875rem; }
h2 { margin: 0; font: 700 1.625rem var(--font-heading); }
h3, p { margin: 0; }

.entry {
  display: flex;
  flex-wrap: wrap;
  overflow: hidden;
  border: 1px solid var(--border);
  border-radius: 12px;
  background: var(--card);
}

.about {
  display: flex;
  flex: 1 1 15rem;
  flex-direction: column;
  gap: 0.25rem;
  padding: 1rem;
  font-size: 0.8125rem;
}

h3 { font-size: 1rem; }
.lineage { color: var(--primary-text); font: 0.75rem var(--font-mono); }

.wall {
  flex: 99 1 24rem;
  flex-wrap: wrap;
  align-content: center;
  justify-content: start;
  gap: 0.375rem;
  padding: 0.75rem;
}

.wall button { display: flex; max-width: 100%; padding: 0.3125rem; border-radius: 8px; }
.wall button:hover { background: #0000000f; }
