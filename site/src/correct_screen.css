form :global(.clashes) { --gap: 0.5rem; width: 100% }
