figure { margin: 0; max-width: 24rem }
figure > svg { display: block; width: 100%; height: auto }

text { font-size: 10.5px; fill: var(--muted-foreground) }
.up line { stroke: var(--border) }
.up text { text-anchor: end; dominant-baseline: middle }
.across text { text-anchor: middle }

.taken { color: var(--suggested) }
.beyond { color: var(--muted-foreground) }
.capacity { color: var(--foreground) }
.draft { color: var(--primary-text) }

polyline { fill: none; stroke: currentColor; stroke-width: 2.25; stroke-linejoin: round; stroke-linecap: round }
polyline.beyond { stroke-width: 1.5; stroke-dasharray: 2 4 }
line.capacity { stroke: currentColor }
circle { fill: currentColor; stroke: var(--card); stroke-width: 1.5 }

figcaption { display: flex; flex-wrap: wrap; justify-content: space-between; gap: 0 0.5rem; margin: 0.25rem 0 0; font-size: 0.75rem; color: var(--muted-foreground) }
figcaption span { display: flex; align-items: center; gap: 0.3rem }
i.draft { width: 0.55rem; height: 0.55rem; border-radius: 50%; background: currentColor }
i.taken { width: 0.8rem; border-top: 2px solid }
i.beyond { width: 0.8rem; border-top: 2px dotted }
i.capacity { height: 0.8rem; border-inline-start: 1px solid }
