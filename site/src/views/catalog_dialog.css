.catalog-dialog {
  --code-min-height: min(24rem, 42dvh);
  --code-max-height: min(24rem, 42dvh);
  width: min(56rem, 100vw - 2rem);
  max-width: none;

  /* If it were centered, the text would move whenever a mistake came or went. */
  margin-top: 1rem;
}

h2, p { margin: 0; }
header h2 { flex: 1 1 auto; }
.trouble { overflow-wrap: anywhere; }
.counts { font-weight: 600; }

.mistakes {
  max-height: 7rem;
  margin: -0.5rem 0 0;
  padding: 0;
  overflow-y: auto;
  overflow-wrap: anywhere;
  font-size: 0.8125rem;
  list-style: none;
}

.mistakes li { margin: 0; padding-block: 0.125rem; }
