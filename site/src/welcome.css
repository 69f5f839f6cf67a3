.welcome {
  display: grid;
  grid-template-columns: minmax(0, 1fr);
  gap: 1.5rem 4rem;
  align-content: center;
  align-items: center;
  max-width: 64rem;
  min-height: 100dvh;
  margin-inline: auto;
  padding: 1.5rem;
}

@media (min-width: 52rem) {
  .welcome { grid-template-columns: minmax(0, 1fr) 22rem }
  .welcome > :global(.sign-in) { grid-area: 1 / 2 / 3 }
}

.emblem { width: 3.5rem; height: 3.5rem; color: var(--primary-text) }
h1 { font-size: 2.75rem; line-height: 1.1 }
p { color: var(--muted-foreground); font-size: 1.125rem }
