.filters { display: grid; grid-template-columns: repeat(auto-fit, minmax(9.5rem, 1fr)); gap: 0.75rem; max-width: 46rem; margin-bottom: 0.75rem }
.report { display: grid; grid-template-columns: minmax(0, 1fr); gap: 1.25rem; align-items: start }
.routes { display: grid; gap: 0.5rem }

@media (min-width: 60rem) {
  .report { grid-template-columns: 20rem minmax(0, 1fr) }
}

.routes button {
  display: grid;
  grid-template-columns: minmax(0, 1fr) auto;
  gap: 0.3rem 0.75rem;
  align-items: center;
  padding: 0.75rem;
  border: 1px solid var(--border);
  border-radius: var(--radius);
  text-align: start;
}

.routes button:hover { background: var(--muted) }
.routes button[aria-pressed=true] { border-color: var(--ring); background: var(--selected) }
.routes strong { grid-area: 1 / 2 / 3; font-size: 1.25rem }
