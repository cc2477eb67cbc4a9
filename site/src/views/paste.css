.paste { width: min(36rem, 100vw - 2rem); }
h2, p { margin: 0; }
textarea { min-height: 9rem; max-height: 40dvh; font: 0.8125rem / 1.5 var(--font-mono); }
.artboard { height: 5.5rem; border: 1px solid var(--edge); border-radius: 10px; }

.settings {
  display: flex;
  flex-wrap: wrap;
  gap: 0.375rem;
  margin: 0;
  padding: 0;
  list-style: none;
}

.settings li {
  margin: 0;
  padding: 0.125rem 0.5rem;
  border-radius: 6px;
  background: var(--secondary);
  font-size: 0.8125rem;
}

.overruled, .skipped {
  max-height: 5rem;
  overflow-y: auto;
  overflow-wrap: anywhere;
  font-size: 0.8125rem;
}
