aside { --gap: 0.85rem; order: -1 }
aside > :global(button) { width: 100% }

/* The totals stay in sight while the rules scroll. */
@media (min-width: 64rem) {
  aside { order: 0; position: sticky; top: 4.5rem; max-height: calc(100dvh - 5.5rem); overflow-y: auto }
  aside > :global(*) { flex-shrink: 0 }
}

.capacity { gap: 0.35rem }

.totals { display: grid; grid-template-columns: 1fr 1fr; gap: 0.75rem; margin: 0 }
.totals > div { display: block }
.totals dt, .totals dd { margin: 0; font-size: 0.8rem; color: var(--muted-foreground) }
.totals dt + dd { font-size: 1.75rem; font-weight: 600; line-height: 1.25; color: var(--foreground); font-variant-numeric: tabular-nums }

.adjustments { display: flex; flex-wrap: wrap; align-items: center; justify-content: space-between; gap: 0.5rem }
