.sheet { display: grid; grid-template-columns: minmax(0, 1fr); gap: 1.25rem; align-items: start }

@media (min-width: 60rem) {
  .sheet { grid-template: auto 1fr / minmax(0, 1fr) 22rem }
  .figures { grid-area: 1 / 1 / 3 }
}
