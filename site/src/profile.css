.frame { container-type: inline-size; position: relative; width: 100% }
.profile { padding-inline: var(--scale-width) 2.75rem; overflow-x: auto; font-size: 12px; font-variant-numeric: tabular-nums }
.profile > svg { display: block; width: 100%; min-width: var(--least-width); max-width: none }

/* A phone draws no scroll bar, so the chart says that it scrolls, and its cut edge has a shadow.
   `--overflow` is how much of it is out of sight, and both shrink to nothing unless that's above 0. */
.scrolls, .frame::after { --overflow: calc(var(--scale-width) + var(--least-width) + 2.75rem - 100cqw) }
.scrolls { max-height: clamp(0px, var(--overflow) * 999, 4rem); margin: 0; overflow: hidden }

.scrolls > span {
  display: flex;
  gap: 0.4rem;
  align-items: center;
  justify-content: end;
  padding-inline-end: 1.25rem;
  color: var(--primary-text);
  font-size: 0.8125rem;
  font-weight: 600;
}

.frame::after {
  content: "";
  position: absolute;
  inset: 0 0 0 auto;
  width: clamp(0px, var(--overflow) * 999, 0.9rem);
  background: radial-gradient(farthest-side at right, color-mix(in srgb, var(--foreground) 30%, transparent), transparent);
  pointer-events: none;
}

svg { overflow: visible }

.rule { stroke: var(--border) }
.rule.zero { stroke: var(--muted-foreground) }
.tick { fill: var(--muted-foreground); text-anchor: end }
.track { stroke: currentColor; stroke-width: 5 }
circle { fill: var(--card); stroke: currentColor; stroke-width: 3 }
.stop { fill: var(--foreground) }
