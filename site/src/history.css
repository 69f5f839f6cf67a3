.history { display: grid; gap: 0.75rem; margin: 0; padding: 0; list-style: none }
li { display: grid; gap: 0.15rem; margin: 0 }
li + li { padding-top: 0.75rem; border-top: 1px solid var(--border) }
p { margin: 0 }
time { font-size: 0.8125rem }
a[aria-current] { color: inherit; font-weight: 600; text-decoration: none }
