@import "stet/look";

/* The build works out the page's colors from this one. `stet doc PAGE-PARTS.look` has the other settings, and the classes. */
@palette { color: #2f4fb5 }

:root { --suggested: light-dark(#b45309, #fbbf24); --in-force: light-dark(#15803d, #4ade80) }

.sign-in { width: 100%; max-width: 24rem; margin: 8vh auto 0 }
.sign-in .emblem { width: 2.5rem; height: 2.5rem; color: var(--primary-text) }
.signed-out { visibility: hidden }
.sign-in-again { width: 26rem; border: 0; background: none; box-shadow: none }
.sign-in-again[open] { display: grid; gap: 1rem }
.sign-in-again > .row { order: -1 }
.sign-in-again::backdrop { background: var(--background) }

.shell > main.flow:not(.narrow) { max-width: 88rem }
main.narrow > form { max-width: none }

.with-aside { display: grid; gap: 1.5rem; grid-template-columns: minmax(0, 1fr); align-items: start }

@media (min-width: 64rem) {
  .shell > header { padding-inline: max(2.5rem, (100% - 83rem) / 2) }
  .with-aside { grid-template-columns: minmax(0, 1fr) 21rem }
}

.note { max-width: 48rem; white-space: pre-line; overflow-wrap: anywhere }

/* A first column that sorts as a number, but reads as a title. */
.numbered tr > :first-child { text-align: start }
