.fault { color: var(--destructive); font-weight: 600 }
.repaired { color: var(--warning); font-weight: 600 }
ins { text-decoration: none }
