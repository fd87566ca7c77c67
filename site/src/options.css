.option-list {
  display: grid;
  grid-template-columns: repeat(auto-fit, minmax(9.25rem, 1fr));
  gap: 0.6rem;
}

.option {
  display: flex;
  flex-direction: column;
  align-items: start;
  justify-content: start;
  gap: 0;
  padding: 0.6rem 0.75rem 0.75rem;
  border: 1px solid var(--border);
  border-radius: 10px;
  background: var(--card);
  text-align: start;
  white-space: normal;
}

.option.misfit { border-style: dashed; border-color: var(--input); background: none; }
.option:hover { border-color: var(--foreground); }
.option[aria-pressed="true"] { border: 1px solid var(--foreground); box-shadow: 0 0 0 1px var(--foreground); }
.count b { font: 700 1.9rem/1.2 var(--font-heading); }
.misfit .count, .misfit .size { color: var(--muted-foreground); }
.size { font-size: 0.84rem; }
.outcome { display: grid; gap: 0.25rem; margin-top: 0.5rem; font-size: 0.8rem; line-height: 1.3; }
.breach span { white-space: nowrap; }
.best, .fitting { display: flex; align-items: center; gap: 0.3rem; padding-block: 0.2rem; font-weight: 700; }
.best { padding-inline: 0.5rem; border-radius: 5px; background: var(--tape); color: var(--tape-ink); }
