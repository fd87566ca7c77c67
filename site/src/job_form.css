.job-form {
  display: grid;
  gap: 1.1rem;
  padding: 1.1rem 1.25rem;
  border: 1px solid var(--border);
  border-radius: 12px;
  background: var(--card);
}

fieldset {
  display: grid;
  grid-template-columns: 1fr 1fr;
  gap: 0.55rem 0.75rem;
  align-items: start;
  margin: 0;
  padding: 0;
  border: 0;
}

legend { margin-bottom: 0.45rem; font: 700 1.02rem var(--font-heading); }
.field { display: grid; gap: 0.15rem; min-width: 0; }
.full { grid-column: 1 / -1; }
label { font-size: 0.84rem; }
input { width: 100%; min-width: 0; font-variant-numeric: tabular-nums; scroll-margin-bottom: 5rem; }
small { font-size: 0.75rem; line-height: 1.3; }
.segmented { display: flex; width: 100%; }
.segmented button { flex: 1; }
.segmented button[aria-pressed="true"] { background: var(--tape); color: var(--tape-ink); }
.see-stair { position: sticky; bottom: 0.75rem; justify-self: end; box-shadow: 0 2px 10px #0005; }

@media screen and (min-width: 900px) {
  .see-stair { display: none; }
}

/* Where all of it fits, the form stays beside the results, so that a change can be watched. */
@media screen and (min-width: 900px) and (min-height: 82rem) {
  .job-form:not(.turning) { position: sticky; top: 1rem; }
}

@media screen and (min-width: 900px) and (min-height: 100rem) {
  .job-form { position: sticky; top: 1rem; }
}
