rect.average { fill: var(--counted) }
rect.busiest { fill: var(--busiest) }
rect.fullest { fill: var(--fullest) }
.figure { fill: var(--foreground); font-weight: 600 }
line.capacity { stroke: var(--destructive); stroke-dasharray: 5 4 }
text.capacity { fill: var(--destructive); text-anchor: end }
