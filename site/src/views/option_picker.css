.options {
  display: grid;
  grid-template-columns: fit-content(30%) minmax(0, 1fr);
  align-items: center;
  gap: 0.375rem 0.5rem;
}

code { min-width: 4.5rem; padding: 0; background: none; overflow-wrap: anywhere; }
.segmented { flex-wrap: wrap; justify-self: start; max-width: 100%; }

.segmented button {
  flex: 0 1 auto;
  height: auto;
  min-height: 1.625rem;
  padding-block: 0;
  white-space: normal;
  overflow-wrap: anywhere;
  padding-inline: 0.625rem;
  font-size: 0.8125rem;
}

.segmented button:disabled { text-decoration: line-through; }
.objection { grid-column: 2; overflow-wrap: anywhere; margin-top: -0.25rem; }
.fixed { margin: 0; }
