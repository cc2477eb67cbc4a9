.inspector { width: min(48rem, 100vw); max-width: 100vw; }
.body { display: flex; flex-direction: column; gap: 1.25rem; }

header { display: flex; align-items: center; gap: 0.5rem; }
h2 { flex: 1; margin: 0; font-size: 1.25rem; font-weight: 400; }
h3 { margin: 0; font-size: 1rem; }

.about {
  display: flex;
  flex-wrap: wrap;
  align-items: center;
  gap: 0.25rem 0.5rem;
  margin: -0.875rem 0 0;
  overflow-wrap: anywhere;
}

section { display: flex; flex-direction: column; gap: 0.5rem; }
.title { display: flex; align-items: center; justify-content: space-between; }

.figures { display: flex; flex-wrap: wrap; gap: 0.5rem; }
figure { flex: 1 1 auto; min-width: 9rem; margin: 0; }

figure > div {
  height: 6rem;
  padding-inline: 0.5rem;
  border: 1px solid var(--edge);
  border-radius: 10px;
}

figcaption {
  margin-top: 0.25rem;
  color: var(--muted-foreground);
  font-size: 0.75rem;
  text-align: center;
}

/* One picture is subtracted from the other, which leaves black wherever they agree. */
figure > .overlay { display: grid; padding: 0; overflow: hidden; isolation: isolate; }

.overlay > div {
  grid-area: 1 / 1;
  display: flex;
  align-items: center;
  justify-content: center;
  padding-inline: 0.5rem;
  background: #fff;
}

.overlay > div + div { mix-blend-mode: difference; }

/* A catalog can have 2,000 of them. The padding leaves room for the focus ring. */
.lookalikes { max-height: 18rem; margin: -4px; padding: 4px; overflow-y: auto; list-style: none; }
.lookalikes li { margin: 0; }

.lookalikes button {
  display: flex;
  flex-wrap: wrap;
  align-items: center;
  justify-content: start;
  gap: 0.25rem 0.5rem;
  width: 100%;
  padding: 0.375rem 0.625rem;
  border-radius: 8px;
  text-align: start;
}

.lookalikes button:hover { background: var(--muted); }
.lookalikes [aria-current="true"] { background: var(--secondary); }
.counts { margin-inline-start: auto; font-size: 0.8125rem; }

.topics { margin: 0; }
.topic { margin: -0.5rem 0 0; padding: 0; }
.alert { overflow-wrap: anywhere; }
.needed { max-width: 22rem; }
