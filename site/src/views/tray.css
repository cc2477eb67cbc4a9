.tray {
  z-index: 3;
  display: flex;
  flex: none;
  flex-direction: column;
  max-height: calc(100dvh - 9rem);
  border-top: 1px solid var(--edge);
  background: var(--card);
  box-shadow: 0 -12px 16px -8px #00000014;
}

header {
  display: flex;
  align-items: center;
  gap: 0.25rem 0.875rem;
  min-height: 3.75rem;
  padding: 0.5rem 1.5rem;
  flex: none;
}

h2 { margin: 0; font-size: 1.0625rem; }
header p { flex: 1; margin: 0; font-size: 0.8125rem; }
header label { display: flex; align-items: center; gap: 0.5rem; white-space: nowrap; }

.thumbnails { display: flex; gap: 0.375rem; }

.thumbnails .artboard {
  justify-content: center;
  width: 6rem;
  height: 2.5rem;
  border: 1px solid var(--border);
  border-radius: 8px;
  background: #fff;
}

.thumbnails .artboard > span { display: flex; flex: none; max-width: 11rem; scale: 0.5; }

.comparison {
  min-height: 0;
  margin: 0;
  padding: 0;
  border: 0;
  border-top: 1px solid var(--border);
  border-radius: 0;
  overflow: auto;
}

.comparison :global(td) { height: auto; padding: 0.125rem; }
.comparison :global(tr:last-child td) { padding: 0.625rem 0.75rem; vertical-align: top; }

.comparison :global(:is(td, th):first-child) {
  width: 5rem;
  padding-inline: 0.75rem 0.5rem;
  font-size: 0.8125rem;
}

.comparison th { padding: 0.5rem 0.75rem; }

.comparison .artboard { min-width: 11rem; min-height: 4rem; padding: 0.75rem; border-radius: 6px; }
.wanted { box-shadow: inset 0 0 0 1px #fed7aa; }

.heading {
  display: flex;
  align-items: start;
  justify-content: space-between;
  gap: 0.5rem;
  color: var(--foreground);
  font-weight: 400;
  text-align: start;
  white-space: normal;
}

.badges { display: flex; gap: 0.25rem; margin-top: 0.25rem; }

.needs { white-space: normal; }
.needs button { margin-top: 0.375rem; }

@media (width < 72rem) {
  .thumbnails { display: none; }
}

@media (width < 54rem) {
  .tray { position: sticky; bottom: 0; max-height: 88dvh; }
  header { flex-wrap: wrap; column-gap: 0.625rem; padding-inline: 1rem; }
  header p { font-size: 0.75rem; line-height: 1.2; }
  header label { order: 1; flex-basis: 100%; }
}
