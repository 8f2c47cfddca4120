.title { display: grid; gap: 0.2rem; justify-items: start; overflow-wrap: anywhere }
.title > a { color: inherit; font-weight: 600; text-decoration: none }
.title > a:hover { text-decoration: underline }

.tiles { display: grid; gap: 0.5rem; grid-template-columns: repeat(auto-fill, minmax(9rem, 1fr)); width: 100%; padding-block: 0.25rem }

/* Neighbors share their three rows, so that an estimate is never level with a measured figure. */
.tile {
  display: grid; grid-row: span 3; grid-template: subgrid / minmax(0, 1fr); align-items: start; gap: 0.05rem; padding: 0.45rem 0.6rem;
  border: 1px solid var(--border); border-radius: var(--radius); background: var(--card);
  font-size: 0.78rem; font-weight: 400; font-variant-numeric: tabular-nums; line-height: 1.35; text-align: start;
}

button.tile:hover { border-color: var(--primary) }

.tile.planned {
  border-color: var(--primary); box-shadow: 0 0 0 1px var(--primary);
  background: color-mix(in oklab, var(--primary) 9%, var(--card));
}

.name { font-size: 0.85rem; font-weight: 600; overflow-wrap: anywhere }
.planned .name { color: var(--primary-text) }
.line { display: flex; justify-content: space-between; gap: 0.4rem; color: var(--muted-foreground) }
.line b { color: var(--foreground); font-weight: 500 }
.foot { margin-top: 0.2rem; padding-top: 0.25rem; border-top: 1px dashed var(--border) }

/* The baseline heads the column of extras, so that the figures stay level with the next tile's. */
.figures { display: grid; align-self: end }
.baseline { order: -1; justify-content: end; text-align: end; overflow-wrap: anywhere }

.measured { margin-top: 0.25rem; padding-top: 0.25rem; border-top: 1px solid var(--border) }
.measured > :global(.badge) { margin-top: 0.2rem }

.legend, .marks { display: flex; align-items: center; gap: 0.3rem }
.legend { color: var(--muted-foreground) }
.mark { display: inline-flex }
.mark :global(svg) { width: 0.95rem; height: 0.95rem }
.suggested { color: var(--suggested) }
.in-force { color: var(--in-force) }
