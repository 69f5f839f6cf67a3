.welcome {
  display: grid;
  grid-template-columns: repeat(auto-fit, minmax(min(20rem, 100%), 1fr));
  gap: 2rem 4rem;
  align-content: center;
  align-items: center;
  max-width: 60rem;
  min-height: 100dvh;
  margin-inline: auto;
  padding: 1.5rem;
}

.emblem { width: 3.5rem; height: 3.5rem; color: var(--primary-text) }
h1 { font-size: 2.75rem; line-height: 1.1 }
p { color: var(--muted-foreground); font-size: 1.125rem }
