rect.counted { fill: var(--counted) }
rect.fault { fill: var(--destructive) }
rect.added { fill: var(--added) }

text { font-weight: 600 }
text.counted { fill: var(--foreground) }
text.fault { fill: var(--destructive) }
text.added { fill: var(--warning) }

.marker { overflow: visible }
.marker line { stroke: var(--warning); stroke-width: 1.5; stroke-dasharray: 3 3 }
.marker text { fill: var(--warning); font-size: 13px }
