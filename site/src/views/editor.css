.editor {
  grid-area: sample;
  display: flex;
  flex-direction: column;
  min-height: 0;
  border-inline-end: 1px solid var(--border);
  background: var(--card);
}

header {
  display: flex;
  align-items: center;
  gap: 0.125rem;
  padding: 0.5rem 0.75rem 0.5rem 1.25rem;
}

h2 { flex: 1; margin: 0; font-size: 1.0625rem; }

.stage {
  flex: none;
  height: 6.5rem;
  padding-inline: 0.75rem;
  margin-inline: 1.25rem;
  border: 1px solid var(--edge);
  border-radius: 12px;
}

.stage figure { display: flex; min-width: 0; margin: 0; }
.stage.states :global(.specimen) { max-width: 12.75rem; }

.stage.states {
  flex-direction: column;
  align-items: stretch;
  gap: 1rem;
  height: auto;
  padding: 1rem;
}

.stage.states figure {
  flex-direction: row-reverse;
  align-items: center;
  justify-content: space-between;
  gap: 0.5rem;
}

figcaption { margin: 0; color: #57534e; font-size: 0.75rem; }

.designs {
  display: flex;
  align-items: center;
  gap: 0.25rem;
  padding: 0.625rem 1.25rem 0.25rem;
  font-size: 0.8125rem;
}

.designs span { margin-inline-end: 0.125rem; }
.designs button { flex: auto; padding-inline: 0.375rem; border-radius: 999px; font-size: 0.75rem; }
.designs [aria-pressed="true"] { background: var(--primary); color: var(--primary-foreground); }

.sections { flex: none; margin: 0; padding-inline: 1.25rem; }
.controls { flex: 1; min-height: 0; margin: 0; padding: 0.5rem 1.25rem 1rem; overflow-y: auto; }

.label {
  display: flex;
  align-items: center;
  column-gap: 0.5rem;
  min-height: 2.125rem;
  font-size: 0.8125rem;
}

.label span { flex: none; width: 6.25rem; color: var(--muted-foreground); font-weight: 400; }

.label input {
  flex: 1;
  min-width: 0;
  height: 1.75rem;
  min-height: 0;
  padding: 0 0.5rem;
  font-size: inherit;
}

h3 { margin: 0.75rem 0 0.125rem; font: 600 0.8125rem var(--font-sans); }
.hint { margin: 0; color: var(--muted-foreground); font-size: 0.75rem; text-align: end; }
.hint button { font-size: inherit; }

/* The controls scroll by themselves, so that the sample and the verdict stay in sight. */
@media (width < 54rem) {
  .editor { border-inline-end: 0; border-bottom: 1px solid var(--edge); }
  .controls { flex: none; max-height: 12.25rem; box-shadow: inset 0 -10px 8px -10px #0000002e; }
}
