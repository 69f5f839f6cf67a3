.profile { padding-inline: 2rem 2.75rem; overflow-x: auto; font-size: 12px; font-variant-numeric: tabular-nums }
.profile > svg { display: block; width: 100%; max-width: none }
svg { overflow: visible }

.rule { stroke: var(--border) }
.rule.zero { stroke: var(--muted-foreground) }
.tick { fill: var(--muted-foreground); text-anchor: end }
.track { stroke: currentColor; stroke-width: 5 }
circle { fill: var(--card); stroke: currentColor; stroke-width: 3 }
.stop { fill: var(--foreground) }
