@import "stet/look";

/* The page's own controls are ink and paper, so that the color on screen belongs to the catalog. */
@palette { color: #c2410c; gray: warm; buttons: ink }

:root {
  --font-size: 14px;
  --font-heading: "Iowan Old Style", "Palatino Linotype", Georgia, "Liberation Serif", serif;
  --font-mono: ui-monospace, "SF Mono", Menlo, Consolas, monospace;
  --desk: light-dark(#f6f3ee, #141210);
  --edge: light-dark(#d9d3ca, #3f3a35);
}

.app {
  display: grid;
  grid-template: "bar bar" auto "sample main" minmax(0, 1fr) / 21.5rem minmax(0, 1fr);
  height: 100dvh;
  background: var(--desk);
}

.bar {
  grid-area: bar;
  display: flex;
  align-items: center;
  gap: 0.5rem 1.5rem;
  min-height: 3.25rem;
  padding-inline: 1.25rem;
  border-bottom: 1px solid var(--border);
  background: var(--card);
}

.bar h1 { flex: none; width: 20.25rem; margin: 0; font-size: 1.375rem; letter-spacing: -0.01em; }
.bar [role="tablist"] { flex: none; align-self: end; margin: 0; border: 0; box-shadow: none; }
.bar [role="tab"] { height: 3.25rem; }
.bar p { flex: 1; margin: 0; font-size: 0.8125rem; text-align: end; }

.main { grid-area: main; display: flex; flex-direction: column; min-width: 0; padding: 0; }

.content {
  display: flex;
  flex: 1;
  flex-direction: column;
  gap: 1.25rem;
  margin: 0;
  padding: 1.25rem 1.5rem 2rem;
  overflow-y: auto;
}

/* Buttons are compared on white, so an artboard stays white in dark mode. */
.artboard {
  position: relative;
  display: flex;
  align-items: center;
  justify-content: safe center;
  overflow: hidden;
  background: radial-gradient(#e7e5e4 1px, transparent 1px) center / 12px 12px, #fff;
}

@media (width < 76rem) {
  .bar p { display: none; }
  .bar > button { margin-inline-start: auto; }
}

/* On a narrow screen the sample sits above the results, and the whole page scrolls. */
@media (width < 54rem) {
  .app { display: block; height: auto; min-height: 100dvh; }
  .bar { column-gap: 0.5rem; padding-inline: 1rem 0.5rem; }
  .bar h1 { flex: 1; width: auto; font-size: 1.0625rem; line-height: 1.1; }
  .content { padding: 1.25rem 1rem; overflow: visible; }
}
