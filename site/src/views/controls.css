.control {
  display: grid;
  grid-template-columns: 6.25rem minmax(0, 1fr) auto;
  align-items: center;
  column-gap: 0.5rem;
  min-height: 2.125rem;
  font-size: 0.8125rem;
}

.name { color: var(--muted-foreground); line-height: 1.15; }

input:not([type="range"]), button { height: 1.75rem; min-height: 0; font-size: 0.8125rem; }
input[type="range"] { width: 100%; min-width: 0; margin: 0; }

.amount { display: flex; align-items: center; gap: 0.25rem; }

.amount input {
  width: 2.625rem;
  padding: 0 0.375rem;
  text-align: end;
  font-variant-numeric: tabular-nums;
}

.unit { width: 1rem; color: var(--muted-foreground); font-size: 0.75rem; }

.segmented, .color { grid-column: 2 / -1; display: flex; }
.segmented button { flex: 1; height: 1.5rem; padding: 0 0.25rem; font-size: 0.75rem; }

.color { align-items: center; gap: 0.375rem; }
.color input { flex: 1; min-width: 0; padding: 0 0.375rem; font: 0.75rem var(--font-mono); }
.color button { padding-inline: 0.375rem; }

.color input[type="color"] { flex: none; width: 2.25rem; padding: 2px; }
.color .clear { background: linear-gradient(to top left, #fff 47%, #dc2626 48% 52%, #fff 53%); }
.clear::-webkit-color-swatch { opacity: 0; }
.clear::-moz-color-swatch { opacity: 0; }
