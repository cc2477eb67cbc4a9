.filters {
  display: flex;
  flex-wrap: wrap;
  align-items: center;
  justify-content: space-between;
  gap: 0.25rem 1.5rem;
  padding-top: 0.875rem;
  border-top: 1px solid var(--edge);
  font-size: 0.8125rem;
}

.families, .weighting { display: flex; flex-wrap: wrap; align-items: center; gap: 0.375rem 1rem; }
.families label { display: flex; align-items: center; gap: 0.375rem; font-size: inherit; }
.families label { overflow-wrap: anywhere; }
.families input { flex: none; margin: 0; }
.home { display: flex; align-items: center; gap: 0.5rem; margin-inline-end: auto; }
.home label { flex: none; font-size: inherit; font-weight: inherit; }
.home select { width: auto; max-width: 12rem; height: 1.875rem; min-height: 0; padding-block: 0; }
.home select { font-size: inherit; text-overflow: ellipsis; }
.weighting { column-gap: 0.5rem; }
.weighting button { height: 1.625rem; min-height: 0; font-size: inherit; }
.tally { flex-basis: 100%; margin: 0 0 -0.375rem; }
