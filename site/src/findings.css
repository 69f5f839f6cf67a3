.findings { display: grid; gap: 0.5rem; margin: 0; padding: 0; list-style: none }
.findings li { display: flex; gap: 0.5rem; margin: 0 }
.findings svg { flex: none; margin-top: 0.2em }
