.sheet { display: grid; grid-template-columns: minmax(0, 1fr); gap: 1.5rem 2.5rem; align-items: start }
.when { display: grid; grid-template-columns: 1fr 1fr; gap: 1rem; align-items: start }
.buttons { justify-content: end }

@media (min-width: 60rem) {
  .sheet { grid-template-columns: 26rem minmax(0, 1fr) }
  .summary { position: sticky; grid-area: 1 / 2 / 3; top: 4.5rem }
}

ol { margin: 0; padding: 0; list-style: none }

li {
  position: relative;
  display: grid;
  grid-template-columns: 1fr 1fr;
  gap: 0.35rem 0.75rem;
  align-items: start;
  margin: 0;
  padding: 0 0 1.1rem 1.5rem;
}

/* The track runs from each stop's dot to the next. */
li::before, li::after { content: ""; position: absolute }
li:not(:last-child)::before { inset: 0.7rem auto -0.7rem 5px; width: 4px; background: currentColor }

li::after {
  inset: 0.25rem auto auto 0;
  box-sizing: border-box;
  width: 14px;
  height: 14px;
  border: 3px solid;
  border-radius: 50%;
  background: var(--background);
}

li:focus-within::after { background: currentColor }
strong { grid-area: 1 / 1 / 2 / 3; padding-right: 5.5rem; color: var(--foreground) }
.load { grid-area: 1 / 2; justify-self: end; color: var(--muted-foreground); font-variant-numeric: tabular-nums }
li > small { grid-column: 1 / 3 }
.below-zero { color: var(--destructive); font-weight: 600 }

.tally { display: grid; grid-template-columns: 2.25rem minmax(0, 1fr) 4.25rem; gap: 2px; color: var(--foreground) }
.tally > :is(button, input) { grid-row: 1; width: 100%; height: 2.75rem; min-width: 0; padding: 0 }
.tally > input { font-size: 1.125rem; font-weight: 600; text-align: center }
.tally > :global(.field-error) { grid-area: 2 / 1 / 3 / 4 }

/* Quick taps count people, and mustn't zoom the page. */
.tally > button { gap: 0.15rem; touch-action: manipulation; user-select: none }
.more { background: var(--selected); color: var(--primary-text); font-weight: 600 }
