/* In one column the draft moves to the top, and the warnings have to come before it. */
@media not (min-width: 64rem) {
  .with-aside { gap: 1rem }
  .with-aside > .stack { display: contents }
  .stack > :global(.alert) { order: -2 }
}
