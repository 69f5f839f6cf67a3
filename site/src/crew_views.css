.crew { display: grid; gap: 0.35rem; margin: 0; padding: 0; list-style: none; overflow-wrap: anywhere }
li { margin: 0 }
a[aria-current] { color: inherit; font-weight: 600; text-decoration: none }
.parts { --gap: 0.5rem; font-variant-numeric: tabular-nums }
