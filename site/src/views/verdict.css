.verdict {
  display: flex;
  flex-wrap: wrap;
  align-items: center;
  gap: 1rem 1.5rem;
  min-height: 7rem;
  flex: none;
}

.words {
  display: flex;
  flex: 99 1 20rem;
  flex-direction: column;
  align-items: start;
  gap: 0.375rem;
}

.words > * { margin: 0; }
h2 { font: 700 1.875rem / 1.1 var(--font-heading); letter-spacing: -0.015em; }
p { font-size: 0.9375rem; overflow-wrap: anywhere; }
.link { font: inherit; font-weight: 600; }

.pair {
  flex: 1 1 auto;
  flex-wrap: wrap;
  gap: 0.5rem 1.5rem;
  min-width: min(100%, 24rem);
  padding: 0.625rem 1.25rem;
  border: 1px solid var(--edge);
  border-radius: 12px;
}

figure {
  display: grid;
  grid-template: auto 4.25rem / minmax(0, auto);
  place-items: center;
  max-width: 100%;
  margin: 0;
}

figcaption { margin: 0; color: #57534e; font-size: 0.75rem; }

@media (width < 54rem) {
  h2 { font-size: 1.5rem; }
  .pair { column-gap: 0.75rem; padding-inline: 0.5rem; }
}
