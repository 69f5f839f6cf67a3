.choice {
  display: flex;
  gap: 0.5rem;
  align-items: center;
  padding: 0.75rem 1rem;
  border-radius: var(--radius);
  background: var(--muted);
  color: inherit;
  text-decoration: none;
}

.choice:hover { background: var(--selected) }
.choice > :first-child { display: grid; flex: 1 }
