.options {
  display: grid;
  grid-template-columns: 4.5rem minmax(0, 1fr);
  align-items: center;
  gap: 0.375rem 0.5rem;
}

code { padding: 0; background: none; }
.segmented { justify-self: start; max-width: 100%; }

.segmented button {
  height: 1.625rem;
  min-height: 0;
  padding-inline: 0.625rem;
  font-size: 0.8125rem;
}

.segmented button:disabled { text-decoration: line-through; }
.objection { grid-column: 2; margin-top: -0.25rem; }
.fixed { margin: 0; }
