dl {
  display: grid;
  grid-template-columns: repeat(auto-fit, minmax(min(20rem, 100%), 1fr));
  gap: 0 2rem;
  margin: 0;
}

dl > div { padding-block: 0.7rem; border-top: 1px solid var(--faint); break-inside: avoid; }
dt { color: var(--primary-text); font-size: 0.84rem; font-weight: 700; }
dd { margin: 0; }
.figures { font-size: 1.08rem; font-variant-numeric: tabular-nums; }
.reason { font-size: 0.84rem; }
