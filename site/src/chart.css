.chart { width: 100%; max-width: 40rem; height: auto; overflow: visible; direction: ltr }
text { fill: currentColor; font-size: 12.5px; dominant-baseline: central; text-anchor: middle }

.quarter rect { fill: var(--tone); fill-opacity: 0.1; stroke: var(--background); stroke-width: 3 }
.quarter text { fill: var(--tone); font-weight: 650 }

.axes { color: var(--muted-foreground) }
.axes .title { font-weight: 650 }

.dot circle { fill: var(--tone); stroke: var(--background); stroke-width: 1.5 }
.dot .place { fill: var(--background); font-size: 11px; font-weight: 700 }
.anchor-start { text-anchor: start }
.anchor-end, .points { text-anchor: end }
